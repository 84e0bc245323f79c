# busy   + ran a little   . didn't run   ! stall   ? unknown

The leader, while 21 records are missing (0 to 180 ms, 300 columns sent)
  InputReader    +....+....+.....+....+..??????????????....+.....+....+....+.   8.1 ms
  ui             ##...+#....#+...##...+#.??????????????#....#+...##...+#....#  39.0 ms
  RenderThread   .+#+..+##...##...+#+..+#??????????????!!!#+.##...+#+..+##...  42.3 ms
  HeapTaskDaemon ........................??????????????###...................   8.7 ms
  processor 2    ??#+..+##...##...+#+..+#???????????????###+.##...+#+..+##...  51.0 ms
  ann marked "dropped frame": RenderThread waited 6.0 ms
    116.8 ms: ui woke RenderThread
    The chain ends at missing records.
    It waited for processor 2, which was idle for 0.0 ms and unknown for 0.0 ms.
    HeapTaskDaemon held it for 6.0 ms.

The leader, once they've arrived (0 to 180 ms, 72 columns sent)
  InputReader    +....+....+.....+....+....+.....+....+....+.....+....+....+.  10.8 ms
  ui             ##...+#....#+...##...+#....#+...##...+#....#+...##...+#....#  47.0 ms
  RenderThread   .+#+..+##...##...+#+..+##...##...+#+..!!!#+.##...+#+..+##...  51.7 ms
  HeapTaskDaemon ......................................###...................   8.7 ms
  processor 2    ??#+..+##...##...+#+..+##...##...+#+..####+.##...+#+..+##...  60.4 ms
  ann marked "dropped frame": RenderThread waited 6.0 ms
    116.8 ms: ui woke RenderThread
    112.9 ms: InputReader woke ui
    112.0 ms: an interrupt woke InputReader
    The chain ends at an interrupt.
    It waited for processor 2, which was idle for 0.0 ms and unknown for 0.0 ms.
    HeapTaskDaemon held it for 6.0 ms.

A follower of ann, at 8 columns (0 to 180 ms, 40 columns sent)
  InputReader    ++++++++  10.8 ms
  ui             ++++++++  47.0 ms
  RenderThread   +++++!++  51.7 ms
  HeapTaskDaemon .....+..   8.7 ms
  processor 2    ?++++#++  60.4 ms
  ann marked "dropped frame": RenderThread waited 6.0 ms
    116.8 ms: ui woke RenderThread
    112.9 ms: InputReader woke ui
    112.0 ms: an interrupt woke InputReader
    The chain ends at an interrupt.
    It waited for processor 2, which was idle for 0.0 ms and unknown for 0.0 ms.
    HeapTaskDaemon held it for 6.0 ms.
