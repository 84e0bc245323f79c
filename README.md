# Shared Scheduler Timeline

This is a TCP server for kernel engineers who hunt a phone's stutter together. A test rig sends it records of tasks waking, running and sleeping, and those make up a trace. Each engineer's viewer asks for a span of time and a width in columns, and gets a row of columns for each task. From then on it's sent only the columns that change. Anyone can mark a stall, and everybody then sees the chain of wakes that led to it, and who held the processor meanwhile. Anyone can lead, and the others can follow at their own widths.

## Running it
Build the server, and start it with a token for the rig and one for each viewer:

    stet build
    RIG_TOKENS=rig:the-rigs-demo-token \
    VIEWER_TOKENS=ann:anns-own-demo-token,bo:bos-own-demo-token \
    tmp/main --listen 127.0.0.1:7400 --data data

Then, in another terminal, play a rig and two viewers:

    python3 demo/stutter.py 127.0.0.1 7400 the-rigs-demo-token anns-own-demo-token bos-own-demo-token

The demo hunts one dropped frame. Its output begins like this, and demo/stutter.txt has the rest:

    # busy   + ran a little   . didn't run   ! stall   ? unknown

    The leader, while 21 records are missing (0 to 180 ms, 300 columns sent)
      InputReader    +....+....+.....+....+..??????????????....+.....+....+....+.   8.1 ms
      ui             ##...+#....#+...##...+#.??????????????#....#+...##...+#....#  39.0 ms
      RenderThread   .+#+..+##...##...+#+..+#??????????????!!!#+.##...+#+..+##...  42.3 ms
      HeapTaskDaemon ........................??????????????###...................   8.7 ms
      processor 2    ??#+..+##...##...+#+..+#???????????????###+.##...+#+..+##...  51.0 ms
      ann marked "dropped frame": RenderThread waited 6.0 ms
        116.8 ms: ui woke RenderThread
        The chain ends at missing records.
        It waited for processor 2, which was idle for 0.0 ms and unknown for 0.0 ms.
        HeapTaskDaemon held it for 6.0 ms.

Ctrl-C stops the server. A data folder holds one trace and its markers, so use a new one for each test run, and each time that you run the demo. Use random tokens for real work.

To write your own rig or viewer, start from demo/client.py. The protocol is binary, and [PROTOCOL.md](PROTOCOL.md) has all of it.

## What the columns mean
The rig numbers its records 1, 2, 3 and so on, in order of time, across all processors. It sends them in batches, which may come in any order. Numbers that are skipped are missing records, and they leave a **gap** until they arrive.

Each column covers an equal part of the viewer's span of time. It says how long its task was running, waiting and unknown there, and it's flagged if a stall reaches into it.
- A task is **running** from when it gets a processor, **waiting** from when it's woken or preempted, and asleep from when it sleeps. Waking a task that's already awake changes nothing.
- A **stall** is one unbroken wait that's longer than the viewer's limit, even if it hasn't ended yet.
- Every task is **unknown** from time 0 until its own first record, whatever that record is, and a task with no records is unknown throughout. That isn't a gap. A rig can settle the start by beginning with a run, preempt or sleep record for each task that exists.
- Time after the last record is unknown too. Where records are missing, each task is unknown from the start of the gap until its own next record, since any of them could have been about it.

## Who held the processor
A rig can name a processor in each record. Viewers can then see processors as rows, and ask who held one during any stretch. A marker says who held the processor that its task was waiting for.
- A task **holds** a processor from a run record that names it, until its own next run, sleep or preempt, or until another task runs there. If nobody holds it, it's **idle**.
- A processor is **unknown** from time 0, and from the start of each gap, until a run record names it. It's also unknown after the last record.

## Limits
These limits apply to any server. Those that depend on its memory or speed are under [Sizing a server](#sizing-a-server).

**Records**
- One record with a far too high time or number can end a trace for good. The records that should follow it are refused as out of order, and no request takes a record back.
- A lost record can hide a stall. It leaves each task unknown until its own next record, and a wait that reaches the gap is measured only up to there.
- A lost record can also invent a stall. A wake that's a task's first record, or its first after a gap, is believed. If the task was really running, viewers see a wait that never happened.
- A record of task 0, which is a kernel's idle task, is malformed. So is a marker's note with a line break. Either one disconnects its sender.
- A trace can have 65,536 tasks with records, 65,536 names and 1,000 markers. A batch that would go over is refused whole.

**Processors**
- A marker reports only the processor on which the wait began, even if the task then ran on another.
- A run record that names no processor takes none, so one may look idle when it wasn't.

**Access and saved data**
- Nothing is encrypted, so keep the server on a network that you trust.
- One token may be in both lists, with no warning. That viewer can then add records.
- A data file that's overwritten while it's in use isn't noticed at once. The server may go on confirming records, and then refuse the folder as damaged at its next start.
- A data file that's cut short after a crash opens without the changes that were cut off, and only the log says so. After a clean stop, such a file is refused.

## What's proved
In short, it's proved that each column or report that the server works out is right for the records that it has, in whatever order they came. The network protocol, keeping markers up to date, recovering from a crash, speed and memory are only tested. [Where the proofs stop](#where-the-proofs-stop) says what they take for granted.

The server turns each task's records into spans of running, waiting and sleeping. src/timeline.stet says what those spans have to be for any set of records, and src/holding.stet does the same for a processor's. The claims are judged against those. The numbers here are those of the rules in NOTES.md, and a batch is any request that brings records.

**Records (7 and 8)**
- A batch is refused if it contradicts another record, or its times are out of order. Any other is accepted, unless it's over the quota of tasks, memory runs out, or the store can't save it.
- Accepting it adds just its records. One that's sent twice counts once, in the count of new records and in the status.
- No save changes or removes a record, and that includes the saves that follow a start. Of compacting the small blocks that buffers leave, that's proved only if the saved records are valid. Every other save leaves each block of records as it is, whatever the data. The rule is also checked at every save.
- Records, names and markers are confirmed only after the store has said that they're saved.

**Spans and unknown time (3 and 8)**
- After any batch, however late or repeated, every task has exactly the spans that the records call for. So the order of arrival makes no difference. The same goes for the spans that are rebuilt at a start.
- That holds however little memory there is, and at every step while the spans are being brought up to date. It does for processors too.
- A task's spans are in order and never overlap.
- A column's times are never below zero, and never add up to more than its length.
- A task is unknown until its first record, and from the start of a gap until its own next record. It isn't unknown from a record of its own until the next gap or the last record.

**A viewer's picture (1, 2 and 4)**
- Each column's running, waiting and unknown times are what adding up the spans one by one would give, and it's flagged exactly when a stall reaches into it.
- After each update that's true of every column that the server keeps for the viewer, including those that weren't redrawn. They're kept packed, and each comes back as it was.
- So a row's running times add up to exactly the task's running time in that view, at any width, and no width hides a stall. The running time in the list of tasks is that of the same spans.
- Of the columns that are redrawn, those that differ from what the viewer has are chosen to be sent, and no others.

**Processors and reports (1 and 10)**
- After any batch, however late or repeated, and at a start, every processor has exactly the holds and idle time that the records call for. What's proved of a viewer's columns is true of a processor's too.
- Each hold begins with a run record that names the processor, and lasts no longer than that task's own row shows it running.
- A report's idle, unknown, unlisted and listed times add up to exactly its stretch, and none is below zero. Each listed task has just the time of its own holds, which is above zero.
- It lists the eight tasks that held the processor longest, or all if there are fewer, longest first and with the lower id first on a tie.
- A processor's row adds up to the held time of a report on the same stretch, at any width. The list of processors has just those that a run record names, each with the held time of the same spans.

**Markers (5)**
- Any wait can be marked while there's room, and the wait that's found is a longest one in the marked time.
- Each link of a saved chain is a wake that the rig recorded. The first woke the stalled task, and each of the rest woke the waker before it, no later than that link.
- If a wait began with a wake, the chain that's found for it begins with that wake.
- A wait's processor is that of the record that began it. If the wait has a processor and has ended, a new marker has the report for that processor and the wait's times.
- Adding or removing a marker leaves the others alone, and bringing markers up to date changes only their stalls and reports.
- The news that's worked out for a viewer has every marker that changed or went since it last heard, and nothing false.

**Leading and following (6)**
- Taking the lead sets the leader and the followers' view. Only the leader can move that view or step down, and stepping down leaves the view.
- When the leader's view changes, the followers' view changes with it. A leader that starts to follow steps down.
- Once somebody has led, each update of a follower is for the followers' view, at the follower's own width.

**Who gets in (9)**
- A connection is served as a rig or a viewer only after a token for that role has been accepted, and it has been given a place.
- A rig is given a place whenever fewer than two rigs have one. A further rig is given one exactly when one is free. So is a viewer, unless viewers already hold all but two.
- Giving out a place takes nobody else's, and giving one back frees just that one.

### Where the proofs stop
- Reading a request, handing it to the proved code, and sending that code's answer are only tested.
- A refused batch leaves nothing behind, and a viewer never sees just a part of a batch (rule 11). Both are only tested.
- A marker keeps the wait that was found for it, and its wait, chain and report are brought up to date as records arrive. That's only tested, and so is that a chain goes back as far as it should.
- The proofs take the word of Stet's store for what its tables hold, and for what survives a crash.
- Most proofs rest on the saved data being valid. A new data folder is proved to be valid, and so is the data after every change, except those that hand the rebuilt spans to the store at a start. The rebuilt spans are proved right, and so is each step of handing them over. That the server takes those steps in turn, and that viewers get the rebuilt spans meanwhile, is only tested.
- As a data folder is opened, the store refuses damaged bytes, but nothing checks the records themselves.
- Updates are proved one at a time, given that each is drawn from a valid trace that's no older than the last. That a viewer's connection always draws from such a trace, and hears of each change, is only tested.
- The proofs don't rule out a panic, or running out of memory. So of rule 9, it's proved that the rig gets a place, but not that it can then send. Rules 12 and 13, about room and staying connected, are only tested.

## What's only tested
The slow models are plain versions of the rules, which the tests compare with the server on random records.
- One model checks that a chain has the latest wake at each step and stops for the right reason, and that the earliest of equal waits is taken. Its records are late, repeated and missing. It also checks the spans again, in traces of up to 4,800 records, in case src/timeline.stet has the wrong rule. It checks processors and reports in the same way, and that each marker's report is still right after every batch.
- A model of the whole server checks each reply, and everything that each viewer has after every step, as three viewers look, lead, follow, mark, reconnect and go through restarts. This is what checks that a marker holds the wait that was found for it, and is brought up to date when records change that. It also checks which refusal a batch gets, and that the batch then changes nothing.

The tests in src/scenes/ run the server on a simulated network and disk.
- They check the bytes of the protocol, tokens, pages of gaps and of tasks, a leader that disconnects, and clients that act at once or stop reading. Smaller tests check the quotas.
- They check that confirmed records and markers survive crashes and power failures. They also check that a batch is saved and shown whole or not at all, through crashes and when two rigs send at once.

The scripts in test/ run the built server.
- They send it a million records, the largest batches and buffers, the largest view and 1,000 markers. They open data folders from earlier builds, and run the demo above.
- They check how many places fit in memory, that a place is held until its connection ends and no longer, and that connections without one don't keep a rig's hello from being heard. The largest view has to fit beside two rigs in 72 MB.
- They time ten orders of arrival, whole buffers against cut ones, a quiet processor's late buffer, reports and late batches in a million records of 8 processors, and a rig with ten viewers.
- They count how many records fit in 72 and 300 MB when they come in order, late, shuffled, by processor and across restarts. Each way has to give the same rows, lists and reports as with memory to spare. Two rigs and a viewer also work at once while spans are being brought up to date.
- They check that a full server refuses each kind of request and keeps the connection, even if memory runs out partway through a buffer.
- They check the views under [Looking at a full trace](#looking-at-a-full-trace), and that the rig is still refused as full beside them. They also try random views, leading and following while the rig keeps trying, with very long times, 1,000 markers, a late buffer, or other viewers that take all they can.

To run the proofs and all the tests, use `stet prove --thorough` and then `stet test --thorough --scripts`.

## Sizing a server

### Places for viewers
Set the memory limit with `STET_MEMORY`, as in `STET_MEMORY=300M`. Otherwise it's the container's or the machine's. The server has one place for each 24 MB of it, and keeps two of them for rigs, since a rig's old connection may linger after its link has dropped. A viewer that would take one of those is refused as full, and nobody is dropped to make room. Further rigs may use any place that's free.

| Memory limit | 72M | 300M | 1G | 4G |
|-|-|-|-|-|
| Viewers | 1 | 10 | 40 | 168 |

72 MB is the least for which all this holds, and below that only rigs get in. Allow three open files for each place, and 100 more, or fewer may fit.

### Room for records
The whole trace is kept in memory, at about 65 bytes a record. Records that name processors take about 95 bytes each if a third of them are runs, and 105 if half are. The server refuses new records, names and markers when its memory or disk is full. The rig stays connected and can list its gaps, and viewers can still look, after a restart too.

With nobody looking, 300 MB holds about 4 million records, or 3 million that name processors. 72 MB holds about 640,000 that name processors if there are up to 10,000 tasks, and 490,000 if there are 65,536. At least four fifths as many fit if they're late, follow a gap, come as processors' buffers or come after a restart. Gaps take their own room from that, which matters below 100 MB, as the last two sections explain.

The viewers' pictures share memory with the trace, and viewers don't give way to the rig. In 300 MB, 1 to 2% fewer records fitted beside ten views of 32 rows by 1,920 columns, 2 to 3% fewer with 64 rows, and 3 to 9% fewer with the largest view. Rows that are busy throughout, at irregular times, can cost two or three times as much.

### Speed
In full batches of consecutive records, one rig can send several hundred thousand records a second, and a start takes under a second for each million. In batches of 100, sending takes up to ten times as long, and a start up to three times. Ten viewers whose views run past the last record slow the rig by a fifth or less, on four cores.

Late and missing records cost about as much as those that come in order, with four exceptions:
- Taking turns between gaps that each follow a long run of records costs about 3 ms a batch for each 1,000 tasks.
- A late batch costs up to 17 ms more if a full board of markers lies between it and the next gap.
- A batch that changes a marker's wait, or fills in some of its report, has to work that report out again. A report takes 0.2 to 0.5 ms for each 1,000 holds in it. That comes to 7 s for 1,000 markers if each wait spans a million records of 8 processors.
- A batch may reach more tasks than there's memory to update at once. Its records are saved first, and the tasks' spans are brought up to date in small steps before the rig has its reply. Whatever is read meanwhile is right, but takes longer, so viewers hear of such a batch up to 2 s late. If there's no room to work out a viewer's rows meanwhile, it waits until the spans are up to date. With eight tasks or fewer and hardly any memory left, the steps pause for up to 2 s, so that viewers can finish drawing. With 72 MB, 60,000 tasks and 1,000 markers among its records, one took 9 s.

### Looking at a full trace
The trace is full at three quarters of the memory limit, and pictures can then use another eighth. Viewers can look, zoom, lead and follow with these views, after a restart too:

| Memory limit | Viewers | Rows by columns |
|-|-|-|
| 72 MB or more | All that have a place | 32 by 1,920 |
| 300 MB | Ten | 64 by 1,920 |
| 300 MB | One | 64 by 4,096, the largest |

A view of up to 32 rows by 1,920 columns is an ordinary one. Views that are larger than the table's are drawn while they fit, and in 300 MB ten of the largest usually do. A column takes 1 to 13 bytes if it's under 2 s long, and at most 24. **A viewer with more than 61,440 columns in all is disconnected if what's left of that eighth stays under 3 MB for 2 s,** or under 1% of the limit if that's more. That keeps room for the others. The table's 64 rows met this only in a trace that spanned decades, while late records were still being accepted.

Pictures that are drawn on a full trace can take the last of its room, so that a marker or a name is refused as full. A long list or report may be too.

One limit applies to any view. After a batch that opens or fills hundreds of gaps, the store can go on holding the spans that were replaced, which took up to 10 MB in 72. Those count as the gaps' own room. Memory may then fill before all the spans are up to date, and the rig is refused as full. **In 72 MB that can happen before the trace reaches four fifths of what fits in order.** Views are still right, but a zoom can take seconds. A viewer is disconnected after 5 s of trying if even one of its rows can't be worked out in the memory that's left, as when one task or processor has a large share of the records. A restart brings the spans up to date, and gives the room back.

### Sending buffers as they are
A kernel has a buffer for each processor, so the numbers in one aren't consecutive. The request `C` takes only consecutive records, but `B` takes up to 16,384 in any order. What `B` costs depends on how often their numbers skip, once they're sorted. These rates are for 1,500 tasks, with each record on one of 8 processors at random:

| The rig sends | Records a second |
|-|-|
| What's in all eight buffers, one after another in one `B` | Over 500,000 |
| Each buffer as its own `B` | 70,000 at first, 60,000 after a million records, and 50,000 after three million |
| Each buffer by `C`, cut at each skipped number | 9,000 at first |

So 72,000 records take 1 to 1.5 s as eight batches, or up to 4 s with 60,000 tasks. **A rig that makes that many each second only keeps up if it puts all of its buffers in each `B`,** which means emptying them at least five times a second.

Records take about as much memory by `B` as by `C`, once the gaps between them are filled. A gap takes about 40 bytes until then, but up to 600 while the batch that opens or fills it is being saved. That's 10 MB for a full batch in which every number skips. **So with 72 MB, such batches may be refused as full at about two thirds of what fits in order,** and so may buffers that come out of turn and leave 30,000 gaps open. Buffers of 9,000 that come in turn reach four fifths, and with 100 MB full ones do too. A start takes 1 to 1.5 s for each million records that came a buffer at a time.

Other changes, such as new markers, wait while a batch is added, but viewers can still look. One of those eight buffers takes 0.1 to 0.7 s or so, and the log has a line about each such large change. A full batch in which every record fills a gap took 0.5 s when it was spread over a million records, and 1 s over four million. With 256 processors it took 0.8 s over 32,768 records, and 7 s over two million.
