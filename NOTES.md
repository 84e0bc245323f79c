# Notes

## Open questions about the spec
- **What is a stall?** Here it's one unbroken wait for a processor, from a task's wake or preemption until it runs. A long sleep, as on a lock, isn't flagged, since the records can't tell it from idling. The chain of the wait that follows shows who ended that sleep.
- **Who chooses the limit?** Each viewer does, as part of the view. A follower gets the leader's.
- **How is a record known to be missing?** The rig numbers its records 1, 2, 3 and so on, in order of time, across all processors. A number that's skipped is a missing record.
- **Who may connect?** The spec doesn't say. Records can't be taken back, so the rig and the viewers have separate tokens.
- **How many traces?** One for each data folder. It's saved, along with the markers.

## Rules that must always hold
1. A task's total running time is exactly the same at every zoom.
2. A stall over my limit is flagged in every column that it touches, however narrow it is, and no other column is flagged.
3. Where records are missing I see "unknown", until they arrive. Then I see what I would have seen if they'd come in order.
4. After the first picture I'm sent only the columns that changed, and with those my picture is the server's.
5. Everybody sees the same markers, and each link in a marker's chain is a wake that the rig recorded.
6. While I follow, I see the stretch and the tasks that the leader sees.
7. A record or a marker that the server confirmed isn't lost in a crash, and a record that's sent twice counts once.
