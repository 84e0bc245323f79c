# Notes

## Open questions about the spec
- Do the spans that the store keeps after hundreds of gaps are filled count as the gaps' own room? In 72 MB they can stop the rig short of four fifths, until a restart. README.md has the details.

## Rules that must always hold
1. A task's total running time is exactly the same at every zoom.
2. A stall over my limit is flagged in every column that it touches, however narrow it is, and no other column is flagged.
3. Where records are missing I see "unknown", until they arrive. Then I see what I would have seen if they'd come in order.
4. After the first picture I'm sent only the columns that changed, and with those my picture is the server's.
5. Everybody sees the same markers, and each link in a marker's chain is a wake that the rig recorded.
6. While I follow, I see the stretch, the tasks and the processors that the leader sees.
7. A record or a marker that the server confirmed isn't lost in a crash, and a record that's sent twice counts once.
8. I'm never told that a task was running, waiting or asleep before its first record.
9. However many viewers are connected, the rig can connect, and it can send while there's memory for both the trace and their pictures. Viewers don't give way to it.
10. A report accounts for every nanosecond exactly once, and never blames a task for time when it wasn't running on that processor.
11. A processor's held time is exactly the same at every zoom, and in a report of the same stretch.
12. A batch is accepted or refused whole, and a viewer never sees just a part of one.
13. It makes no difference to what I see whether a record came by `B` or by `C`.
14. While there's room for the trace, I can add to it and look at it, however its records came, and after a restart too.
15. A rig whose records don't fit is told so and stays connected, whatever the viewers are looking at.
16. Every column, list, report and marker is what it would be with memory to spare.
17. When the trace is full, we can still look, zoom, lead and follow with ordinary views, and nobody is disconnected for it.

## Other rules
- A stall is one unbroken wait for a processor, from a task's wake or preemption until it runs. A long sleep, as on a lock, isn't flagged, since the records can't tell it from idling. The chain of the wait that follows shows who ended that sleep.
- Each viewer chooses the limit, as part of the view. A follower gets the leader's.
- The rig numbers its records 1, 2, 3 and so on, in order of time, across all processors. A number that's skipped is a missing record, and if it's lost for good, its gap stays.
- A wake that's a task's first record, or its first after a gap, begins a wait.
- Apart from a wake of a task that's awake, a record is believed whatever came before it. So a preempt always begins a new wait.
- Any wait can be marked, even one under its author's limit, and it can be marked more than once. Of equal waits in the marked time, the earliest is taken.
- The chain of a preempted task begins with its last wake. It's the marker's report that says who took the processor.
- A task holds a processor from a run record that names it, until that task's next run, sleep or preempt record, whatever that names, or until another task's run record names the processor. If nobody holds it, it's idle.
- A processor is unknown from time 0, and from the start of each gap, until a run record names it. No other record settles it. It's also unknown after the last record.
- A wait's processor is the one named by the record that began it. A marker reports on it for the wait's times, once the wait has ended or a gap has cut it short.
- Processors have no bearing on tasks' rows, running times, stalls or chains. So a task still counts as running after another has taken its processor, until its own next record.
- A record that's sent again with a different processor, or lack of one, conflicts.
- If one `B` has a number twice, equal records count once, and different ones conflict.
- A rig only has to keep up with 72,000 records a second when its buffers share a `B`.
- From 72 MB up, and with any number of tasks, there's room until the trace has four fifths of what fits in order by `C`. That goes for records that are late, follow a gap, come by `B` or come after a restart. Open gaps, markers and pictures may take their own room from that, and what a batch's gaps take while it's being saved counts as theirs.
- A rig's frame that there's no memory to read is refused as full, even if it's malformed. A viewer's mark, list or report that runs out of memory is refused as full too.
- A full trace answers `G` and can be viewed, after a restart too. From 72 MB up, every viewer that has a place can have an ordinary view, which is one of up to 32 rows by 1,920 columns. With 300 MB, ten viewers can each have 64 rows by 1,920 columns, or a lone viewer the largest view. A viewer with a larger view than an ordinary one is disconnected if it leaves others no room for theirs.
- With ten viewers whose views run past the last record, the rig keeps at least a third of its rate.
- The rig and the viewers have separate tokens, since records can't be taken back.
- A data folder holds one trace, which is saved along with its markers.
- Any viewer can remove any marker. A marker's author is the name that goes with the viewer's token.
- The leader and the followers' view aren't saved, so nobody leads after a restart. Until somebody has led, a follower keeps the view that it had.
- Viewers hear of new records at most 20 times a second, and up to 2 s late while a large batch's spans are being brought up to date, or only afterward if there's no memory to work out their rows meanwhile. New tasks, processors and names aren't pushed, so a viewer lists them again.
- The quotas are 65,536 tasks with records, 65,536 names and 1,000 markers. A batch that would go over is refused whole.
