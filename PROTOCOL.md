# The protocol

Both sides send frames over TCP. A frame is a `u32` size and then that many bytes, of which the first is a letter that gives its kind. Clients send capitals, and the server sends small letters.

- Numbers are unsigned and big-endian.
- `text` is a `u8` size and then UTF-8, with no control characters, line or paragraph separators, or marks that change the direction of text.
- `task` is a `u32` from 1 up, such as a thread id.
- `time` is a `u64` of nanoseconds, and `number` is a `u64` that numbers a record. Neither may be over 2^61.

Each request gets exactly one reply, in order. A reply to a change is sent once it's on disk.

## Refusals
Any request may be answered by `e`, with a `u8` code.

| Code | Name | Meaning |
|-|-|-|
| 1 | malformed | It isn't a request, or a field is out of range. The server closes the connection. |
| 2 | full | A quota has been reached, or the server is out of memory, disk or connections. A rig's frame that there's no memory to read gets this, whatever is in it. |
| 3 | unavailable | Try again later. A change may or may not have been saved. |
| 4 | denied | The token isn't one for that role. The server closes the connection. |
| 5 | out of order | A record's time is before that of a record with a lower number. |
| 6 | conflict | A different record already has that number. A different processor, or lack of one, is enough. |
| 7 | not found | There's no such marker, or the task has no known wait in the time that was marked. |

## Hello
A connection begins with `H`: a `u8` version, which is 1, a `u8` role, which is `R` for a rig or `V` for a viewer, and the token as `text`. The reply is `k`.

If the token is right but the server has no place for that role, the reply is `full`, and the server closes the connection. It's fine to keep trying. Two places are kept for rigs, however many viewers there are.

## The rig
| Request | Fields | Reply |
|-|-|-|
| `R` records | The first one's `number`, and 1 to 16,384 records with consecutive numbers. | `a`: a `u32` count of those that were new, and the `number` up to which none is missing |
| `C` records with processors | As in `R`, but each record ends with a `u8` processor. | `a` |
| `B` buffer | 1 to 16,384 records, in any order. Each is its own `number`, from 1 up, and then a record as in `C`. | `a` |
| `G` gaps | A `number`. | `g`: the highest `number` so far, and up to 1,000 gaps that end after the given one |
| `N` name a task | `task`, `text` of 1 to 64 bytes. It replaces any earlier name. | `k` done |

A record is a `time`, a `task`, a `u8` event and a `u32` waker. The waker is 0 except in a wake by a task. In a wake or a preempt, the processor is the one that the task now waits for. Records that are sent by `R` name none.

| Event | The task |
|-|-|
| `W` | was woken, by the waker or else by an interrupt |
| `R` | got a processor |
| `S` | went to sleep or exited |
| `P` | was preempted, and is still ready to run |

Number the records from 1, in order of time, across all processors. Leave numbers free for records that are lost or late. Batches may come in any order and may overlap, so after `unavailable` or a lost connection, just send them again. A batch is accepted or refused whole, and a viewer never sees just a part of one.

A `B` is one batch, however many numbers it skips, so a processor's buffer can be sent as it is. Its records are no different from those sent by `C`. If it has the same record twice, that counts once, and if it has two different records with one number, that's a conflict. A batch that can be refused for several reasons gets any one of them.

Every task is unknown from time 0 until its own first record, whatever that record's event is, and a task with no records is unknown throughout. That isn't a gap. To settle the start, begin with an `R`, `P` or `S` record for each task that exists.

A task holds a processor from a run record that names it. The hold ends at that task's next run, sleep or preempt record, whatever that names, or when another task's run record names this processor. If nobody holds it, it's idle. A processor is unknown from time 0, and from the start of each gap, until a run record names it. It's also unknown after the last record.

A gap is the `number`s of its first and last missing records, and the `time`s of the records on either side.

## A viewer
| Request | Fields | Reply |
|-|-|-|
| `T` tasks | A `u32` task, or 0 for the first page. | `t`: up to 1,000 later tasks that have records. Each is a `task`, its total running `time`, and its name as `text`, which is empty if it has none. |
| `P` processors | None. | `p`: each processor that a run record names, in order. Each is a `u8` and its total held `time`. |
| `O` report | A `u8` processor, and the `time`s from and to. From has to be before to. | `o`: a report of that stretch |
| `V` view | A `u16` width from 1 to 4,096, the `time`s from and to, a `time` for the stall limit, and the `task`s, one for each row. Those, if any, may be followed by a `u32` 0 and one or more processors as `u32`s from 0 to 255, whose rows follow the tasks'. There are 64 rows at most in all. From has to be before to. | `k` |
| `L` lead | As in `V`. It also takes the lead, from anyone. While you have it, each `V` moves your followers too. | `k` |
| `D` step down | None. It does nothing unless you lead. | `k` |
| `F` follow | A `u16` width. Until your next `V` or `L`, you see the time, limit, tasks and processors of whoever leads, or led last. If you lead, you step down. | `k` |
| `M` mark | A `task`, the `time`s from and to, and a note as `text`. It marks the task's longest wait that reaches into that time, so you can send a flagged column's edges. | `i`: the marker's `u64` id |
| `U` unmark | A marker's `u64` id. | `k` |

A report says who held a processor, and accounts for every nanosecond of its stretch once. It's:
- three `time`s: idle, unknown, and held by tasks that aren't listed
- up to eight tasks that held it longest, each a `task` and its total `time`, which is above 0. The longest comes first, and on a tie the lower id.

Updates come between the replies, and their letters are different from any reply's.

| Update | Fields |
|-|-|
| `v` view | As in `V`. Drop all your columns, since every one of the new view follows. |
| `c` columns | A `u8` row, counted from 0, and each of its columns that changed. |
| `s` status | The `time`s of the first and last records, and `u64` counts of the records that have arrived and that are missing. |
| `l` leader | None if nobody leads. Otherwise a `u8` that's 1 if it's this connection, and the leader's name as `text`. |
| `m` marker | Its `u64` id, the `time` that it's pinned to, the `task`, its author and note as `text`s, and its stall. It replaces any marker with that id, and any earlier `h` for it. |
| `h` holders | The marker's `u64` id, the `u8` processor of its wait, and the report for the wait's times in `m`. The report is left out while the task is still waiting. |
| `u` unmarked | The `u64` id of a marker that's gone. |

`s` comes on arrival and after each round of `c`, and then your picture is that of the trace at one moment. A viewer that reads slowly gets fewer rounds. When memory is full, one with a large view may be disconnected, and README.md has the limits.

Column `i` begins at `from + (to - from) * i / width`, rounded down, and ends where the next begins. It's sent as a `u16` `i`, the nanoseconds that the task was running, waiting and unknown as three `u64`s, and a `u8` that's 1 if a stall reaches into it. The task was asleep for the rest. In a processor's column, running is the time that it was held, waiting is 0, and there's no flag. It was idle for the rest.

A viewer gets every marker on arrival, and again whenever records change its `m` or its `h`. A marker's stall is left out if late records have shown that the task wasn't waiting. Otherwise it's:
- the `time`s when the wait began and ended. The end is 0 while the task is still waiting, and the start of the gap if missing records cut it short.
- a `u8` for why the chain goes no further: 0 for an interrupt, 1 if the trace has no earlier wake, 2 for missing records, and 3 if it has reached 64 links.
- the links, each a `time`, the `task` that was woken, and its waker as a `u32`. The first is the stalled task's own wake, and each of the rest woke the waker before it.

A wait's processor is the one named by the record that began it. If a marker's wait has one, each `m` for it is directly followed by an `h`.
