# Reviews

## 2027-01-07, at 823b2a8
Two bugs, both with tens of thousands of tasks and a small memory limit. I saw no wrong column, report or chain, and no crash lost a confirmed record.

### What I tried, on the built server
- 720 random sessions against a model of my own, with `B`, `C` and `R` records that were late, repeated, missing, conflicting or out of order. They had tied times, times and numbers up to 2^61, markers and restarts. Every reply, row, list, gap, report and chain agreed.
- Malformed and oversized buffers, tokens for the other role, odd names, the quota of tasks, chains at their longest, and a leader that's replaced or disconnects.
- Two rigs sending the same buffers while the server is killed or stopped, two servers on one folder, a folder behind a link, a failing write, and a data file that's cut short, damaged or gone.
- Filling 72M to 300M of memory and then restarting, and looking and marking during a slow buffer.

### Bugs
Both use this trace, which is within the quota of tasks. Record n has time 1,000 n, task 1 + n mod 60,000 and processor n mod 8. It's an interrupt's wake, a run or a sleep as (n div 60,000) mod 3 is 0, 1 or 2.

**1. After a restart, a trace that fitted in memory can't be added to, or even seen.**
- Input: with `STET_MEMORY=72M`, send records 1 to 250,000 by `C`, 1,000 at a time. Kill the server and start it with the same limit. Send record 250,001, and mark task 1 from 0 to 10^9.
- Right: both are accepted, as they are without the restart. That memory holds about 540,000 of these records, and rule 9 says that the rig can send while there's memory. README.md says that viewers can look even when it's full.
- Seen: the one-record `C` disconnects the rig, the same record by `B` is refused as full, and the mark disconnects the viewer. With 500,000 records, every viewer is also disconnected before its first status, without asking for anything. Trying again or restarting again doesn't help. With 300M the folder works, and has all its records.
- The rig is shut out in the same way at 150M with 1,200,000 records, and at 72M with 20,000 tasks and 592,000 records. At 300M and full (2,964,000 records), `C` and `G` disconnect it, which README.md allows only at 100M or less. It didn't happen with 5,000 tasks.

**2. `B` is refused as full when the trace is a tenth of what fits.**
- Input: on a new server with `STET_MEMORY=72M` and no viewers, send records 1 to 72,000 as eight `B`s, one for each of processors 0 to 7.
- Right: all are accepted. The ticket says that `B` is refused as full for the same reasons as `C`, and README.md says that records take about as much memory either way. In order by `C`, also 9,000 at a time, the server takes 549,000.
- Seen: the seventh is refused as full, with 54,000 records held, and so were four more tries. Its records are then accepted by `C`, one at a time. (Going on that way, a one-record `C` disconnected the rig at 121,801 records.)
- At 150M the refusals begin at 486,000 records, where `C` takes 1,250,000. With random records of 20,000 tasks at 72M they begin at 315,000, against 585,000. With 1,500 tasks the two are within about 5%.

### For the owner to decide
README.md or NOTES.md gives each of these rules or limits, but they could hurt a user.
- **One bad record ends a trace for good.** After record 1 at time 100, record 2 at time 2^61 is accepted, and then record 3 at 300 is out of order. A wrong number does the same: record 2^40 at time 200 refuses record 2 at 300. No request takes a record back.
- **A data file that's cut short after a crash opens without confirmed data.** I saved 10,000 records and a marker, killed the server, and cut off half of the data in state.1. Viewers saw 4,000 records, none missing, and no marker. Only the log said so. After a clean stop, such a file is refused.
- **A quiet processor's late buffer holds up other changes.** With 1,500 tasks and 8 processors, a `B` of 16,384 records spread over a million took 6 s, and over four million 53 s. A mark waited as long, though other viewers could look. A start rebuilds that whole trace in 8 s.
- **A rig that sends each buffer as its own `B` falls behind** the ticket's 72,000 records a second. I saw about 23,000 a second over 3.3 million records, on a busy machine.
- **Many markers on a long wait make one record slow.** With 1,000 on a wait that spanned a million records, the record that ended it took 15 s.
- **A lost record can hide a stall.** If task 1 is woken at 100 in record 1 and runs at 900 in record 3, and record 2 never comes, there's no wait to mark.

## 2027-01-07, a second review, at 838a8e1
One more bug, which also takes thousands of tasks and a memory limit, but no restart and no `B`. I saw no wrong column, report or chain. The code is the same as in the review above, so its bugs stand.

### What I tried, on the built server
- Filling 72M to 1G of memory in other ways: with lost records, a million gaps, backward, in batches of 20, and with 1,000 markers of 64 links. Then looking, following in a full room, and restarting, up to 25 times.
- Eight viewers that lead, follow, mark and unmark at once, while a rig sends 60,000 shuffled records without waiting for replies. In 12 runs they agreed with each other, with a server that got the records in order, and on the markers after a kill.
- Clients that close their sending side, stop partway through a frame, read or send slowly, or idle for two minutes. Also 3,000 wrong tokens, tokens of 20 to 255 bytes, odd lists of tokens, and every control, format and space character in a name.
- Up to 160 viewers of the largest view, and 100 that ask for reports, while the rig sends, on four cores and on one.
- Folders that three earlier builds had filled to their memory limit. All opened with their records, names and markers. `C` takes about as long as before the ticket.
- A data folder that's moved or removed while in use, a file that's removed, replaced, cut or overwritten while in use, and writes that fail and then work again.

### Bug
**One late or lost record is refused, or stops the rig, while a third of the room for records is left.** The trace is that of the review above, with 60,000 tasks. Each input is for a new server with `STET_MEMORY=300M` and no viewers, and is sent by `C`, 1,000 records at a time.
- Input, late: send records 1 to 2,000,000, but for 1,000,001. Then send that one.
- Input, lost: send records 1 to 2,000,000, but for 1,900,001. Then skip 2,000,001, and send 2,000,002.
- Right: the last record is accepted. The spec says that late records repair earlier stretches, and rule 9 that the rig can send while there's memory. README.md gives a gap about 40 bytes, and lets a rig be disconnected only at 100M or less, for a batch of many thousands of tasks.
- Seen: in both, that one record by `C` disconnects the rig with no reply, and by `B` it's refused as full. Three tries over 20 s did the same. The server then took over 930,000 more records that skipped no number. So the late record's gap stays, and a rig whose record is lost for good can't go on. After a restart with 1G the late record was accepted.
- With one record lost in each 100,000, the rig was stopped at the gaps below, where a one-record `C` disconnected it. With 1,500 tasks at 72M, or 5,000 at 300M, that didn't happen.

| Memory | Tasks | Stopped at | With none lost |
|-|-|-|-|
| 72M | 10,000 | 500,000 | 634,000 |
| 300M | 30,000 | 2,200,000 | 2,855,000 |
| 500M | 60,000 | 3,400,000 | 4,568,000 |
| 1G | 60,000 | 8,700,000 | 9,597,000 |

### For the owner to decide
- **Viewers of the growing trace slow the rig, and README.md's rates don't say so.** With 1,500 tasks and a million records, `B`s of 1,000 in order went at 200,000 records a second with nobody looking. With 10 viewers of 32 rows by 1,920 columns, whose view ran well past the last record, they went at 25,000, and with 40 at 8,000. `B`s of 14,400 kept up with the ticket's 72,000 a second for those viewers, but fell to 70,000 with 40 of the largest views, and to 20,000 with 160. The clients shared the server's four cores.
- **A note with a line break disconnects its author,** who also loses the lead, since it's malformed. A record of task 0, which is a kernel's idle task, does the same to a rig.
- **Two tasks can both count as running on one processor.** If task 1 runs on processor 0 at 100, and task 2 runs there from 200 to 900, their times are 800 and 700, though the processor was held for 800.
- **A lost record can invent a stall.** If task 1 runs at 100, record 2 is lost, and it's woken at 200 and sleeps at 900, a marker shows a wait of 700 whose chain ends at an interrupt.
- **A marker can report an idle processor for a task that ran elsewhere.** A task that's woken for an idle processor 0 at 100, and runs on a busy processor 1 at 900, gets a report of 800 idle.
- **Any viewer can remove another's marker,** and neither its author nor the log is told who did.
- **One token may be in both lists,** with no warning. That viewer can then add records, which can't be taken back.
- **Copying an older state.1 over a running server's isn't noticed at once.** The server confirmed two more batches, 3 s apart, and after a kill the folder was refused as damaged. When the file was removed or replaced by a rename, the next batch was refused.
