# Reviews

## 2027-01-07, at 823b2a8
Two bugs, both with tens of thousands of tasks and a small memory limit. I saw no wrong column, report or chain, and no crash lost a confirmed record.

### What I tried, on the built server
- 720 random sessions against a model of my own, with `B`, `C` and `R` records that were late, repeated, missing, conflicting or out of order. They had tied times, times and numbers up to 2^61, markers and restarts. Every reply, row, list, gap, report and chain agreed.
- Malformed and oversized buffers, tokens for the other role, odd names, the quota of tasks, chains at their longest, and a leader that's replaced or disconnects.
- Two rigs sending the same buffers while the server is killed or stopped, two servers on one folder, a folder behind a link, a failing write, and a data file that's cut short, damaged or gone.
- Filling 72M to 300M of memory and then restarting, and looking and marking during a slow buffer.

### Bugs
Both use this trace, which is within the quota of tasks. Record n has time 1,000 n, task 1 + n mod 60,000 and processor n mod 8. It's an interrupt's wake, a run or a sleep as (n div 60,000) mod 3 is 0, 1 or 2.

**1. After a restart, a trace that fitted in memory can't be added to, or even seen.**
- Input: with `STET_MEMORY=72M`, send records 1 to 250,000 by `C`, 1,000 at a time. Kill the server and start it with the same limit. Send record 250,001, and mark task 1 from 0 to 10^9.
- Right: both are accepted, as they are without the restart. That memory holds about 540,000 of these records, and rule 9 says that the rig can send while there's memory. README.md says that viewers can look even when it's full.
- Seen: the one-record `C` disconnects the rig, the same record by `B` is refused as full, and the mark disconnects the viewer. With 500,000 records, every viewer is also disconnected before its first status, without asking for anything. Trying again or restarting again doesn't help. With 300M the folder works, and has all its records.
- The rig is shut out in the same way at 150M with 1,200,000 records, and at 72M with 20,000 tasks and 592,000 records. At 300M and full (2,964,000 records), `C` and `G` disconnect it, which README.md allows only at 100M or less. It didn't happen with 5,000 tasks.

**2. `B` is refused as full when the trace is a tenth of what fits.**
- Input: on a new server with `STET_MEMORY=72M` and no viewers, send records 1 to 72,000 as eight `B`s, one for each of processors 0 to 7.
- Right: all are accepted. The ticket says that `B` is refused as full for the same reasons as `C`, and README.md says that records take about as much memory either way. In order by `C`, also 9,000 at a time, the server takes 549,000.
- Seen: the seventh is refused as full, with 54,000 records held, and so were four more tries. Its records are then accepted by `C`, one at a time. (Going on that way, a one-record `C` disconnected the rig at 121,801 records.)
- At 150M the refusals begin at 486,000 records, where `C` takes 1,250,000. With random records of 20,000 tasks at 72M they begin at 315,000, against 585,000. With 1,500 tasks the two are within about 5%.

### For the owner to decide
README.md or NOTES.md gives each of these rules or limits, but they could hurt a user.
- **One bad record ends a trace for good.** After record 1 at time 100, record 2 at time 2^61 is accepted, and then record 3 at 300 is out of order. A wrong number does the same: record 2^40 at time 200 refuses record 2 at 300. No request takes a record back.
- **A data file that's cut short after a crash opens without confirmed data.** I saved 10,000 records and a marker, killed the server, and cut off half of the data in state.1. Viewers saw 4,000 records, none missing, and no marker. Only the log said so. After a clean stop, such a file is refused.
- **A quiet processor's late buffer holds up other changes.** With 1,500 tasks and 8 processors, a `B` of 16,384 records spread over a million took 6 s, and over four million 53 s. A mark waited as long, though other viewers could look. A start rebuilds that whole trace in 8 s.
- **A rig that sends each buffer as its own `B` falls behind** the ticket's 72,000 records a second. I saw about 23,000 a second over 3.3 million records, on a busy machine.
- **Many markers on a long wait make one record slow.** With 1,000 on a wait that spanned a million records, the record that ended it took 15 s.
- **A lost record can hide a stall.** If task 1 is woken at 100 in record 1 and runs at 900 in record 3, and record 2 never comes, there's no wait to mark.
