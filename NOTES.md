# Notes

## Rules that must always hold
1. A task's total running time is exactly the same at every zoom. So is a processor's held time, which is also the same in a report of that stretch.
2. A stall over my limit is flagged in every column that it touches, however narrow it is, and no other column is flagged.
3. Where records are missing I see "unknown", until they arrive. I'm never told that a task was running, waiting or asleep before its first record.
4. After the first picture I'm sent only the columns that changed, and with those my picture is the server's.
5. Everybody sees the same markers, and each link in a marker's chain is a wake that the rig recorded.
6. While I follow, I see the stretch, the tasks and the processors that the leader sees.
7. A record or a marker that the server confirmed isn't lost in a crash, and a record that's sent twice counts once.
8. Every column, list, report and marker is what it would be if the records had come in order, with memory to spare. It makes no difference whether a record came by `B` or by `C`.
9. However many viewers are connected, the rig can connect, and it can send while there's memory for both the trace and their pictures. Viewers don't give way to it.
10. A report accounts for every nanosecond exactly once, and never blames a task for time when it wasn't running on that processor.
11. A batch is accepted or refused whole, and a viewer never sees just a part of one.
12. While there's room for the trace, I can add to it and look at it, however its records came, and after a restart too.
13. When the trace is full, the rig is told so and stays connected, whatever the viewers are looking at. We can still look, zoom, lead and follow with ordinary views, of up to 32 rows by 1,920 columns, and nobody is disconnected for it.

## Other rules
- A long sleep, as on a lock, isn't flagged, since the records can't tell it from idling. The chain of the wait that follows shows who ended that sleep.
- Each viewer chooses the stall limit, as part of the view. A follower gets the leader's.
- Apart from a wake of a task that's awake, a record is believed whatever came before it. So a preempt always begins a new wait.
- Any wait can be marked, even one under its author's limit, and it can be marked more than once. Of equal waits in the marked time, the earliest is taken.
- The chain of a preempted task begins with its last wake. It's the marker's report that says who took the processor.
- A marker has no report until its wait has ended, or a gap has cut the wait short.
- Any viewer can remove any marker. A marker's author is the name that goes with the viewer's token.
- A task still counts as running after another has taken its processor, until its own next record.
- A record that's sent again with a different processor, or lack of one, conflicts. If one `B` has a number twice, equal records count once, and different ones conflict.
- From 72 MB up, and with any number of tasks, there's room until the trace has four fifths of what fits in order by `C`. Open gaps, markers and pictures may take their own room from that. What a batch's gaps take while it's being saved counts as theirs, and so do the spans that the store keeps after they're filled.
- A rig's frame that there's no memory to read is refused as full, even if it's malformed. A viewer's mark, list or report that runs out of memory is refused as full too.
- With ten viewers whose views run past the last record, the rig keeps at least a third of its rate.
- The rig and the viewers have separate lists of tokens, since records can't be taken back.
- The leader and the followers' view aren't saved, so nobody leads after a restart. Until somebody has led, a follower keeps the view that it had.
- Viewers hear of new records at most 20 times a second. New tasks, processors and names aren't pushed, so a viewer lists them again.
