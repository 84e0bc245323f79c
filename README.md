# Shared Scheduler Timeline

A TCP server for kernel engineers who hunt a phone's stutter together. A test rig streams records of tasks waking, running and sleeping, in any order. Each viewer asks for a span of time and a width in columns, and from then on gets only the columns that change. Anyone can mark a stall, and everybody sees the chain of wakes that led to it. Anyone can lead, and the others follow at their own widths.

The protocol is binary, and [PROTOCOL.md](PROTOCOL.md) has all of it. demo/client.py is a client to start from.

## Running it

    stet build
    RIG_TOKENS=rig:the-rigs-demo-token \
    VIEWER_TOKENS=ann:anns-own-demo-token,bo:bos-own-demo-token \
    tmp/main --listen 127.0.0.1:7400 --data data

Then, in another terminal, play a rig and two viewers:

    python3 demo/stutter.py 127.0.0.1 7400 the-rigs-demo-token anns-own-demo-token bos-own-demo-token

It begins like this, and demo/stutter.txt has the rest:

    # busy   + ran a little   . didn't run   ! stall   ? unknown

    The leader, while 21 records are missing (0 to 180 ms, 240 columns sent)
      InputReader    +....+....+.....+....+..??????????????....+.....+....+....+.   8.1 ms
      ui             ##...+#....#+...##...+#.??????????????#....#+...##...+#....#  39.0 ms
      RenderThread   .+#+..+##...##...+#+..+#??????????????!!!#+.##...+#+..+##...  42.3 ms
      HeapTaskDaemon ........................??????????????###...................   8.7 ms

A data folder holds one trace and its markers, so use a new one for each test run. Use random tokens for real work. Nothing is encrypted, so keep the server on a network that you trust.

The trace is kept in memory too, at about 65 bytes a record. One rig can send several hundred thousand records a second, and a start takes under a second for each million. The server refuses new records when its memory or disk is full, and viewers carry on.

## What the columns mean
- A task is **running** from when it gets a processor, **waiting** from when it's woken or preempted, and otherwise asleep. Waking a task that's already awake changes nothing.
- A **stall** is one unbroken wait that's longer than the viewer's limit, even if it hasn't ended yet.
- Time after the last record is **unknown**. Where records are missing, each task is unknown from the start of the gap until its own next record, since any of them could have been about it.

## What's proved
The server turns each task's records into spans of running, waiting and sleeping. Given those spans:
- A row's running times add up to exactly the task's running time in that view, at any width.
- A column is flagged exactly when a stall reaches into it, and no width hides a stall that's in view.
- Each column's running, waiting and unknown times are what adding up the spans one by one would give, whichever scales of summary it was drawn from.

Two more are proved of the functions that decide them:
- Of the columns that are redrawn, those that differ from what the viewer has are chosen to be sent, and no others.
- A viewer that moves its view moves the followers' if it's the leader, and otherwise doesn't.

## What's only tested
- Against a slow model, with records late, repeated and missing: turning records into spans and repairing them, which columns need redrawing, the picture that a viewer ends up with, and the stalls and chains of markers.
- On a simulated network and disk: the bytes of the protocol, tokens, following and changes of leader, clients that act at once or stop reading, and that confirmed records and markers survive crashes and power failures.
- On the built server: a million records, the largest batch and view, and 1,000 markers.

That a saved record is never changed or removed is checked at every save.
