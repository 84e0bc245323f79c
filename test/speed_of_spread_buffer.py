#!/usr/bin/env python3
"""Checks what the built server takes for a buffer that's spread over the whole trace. It compares
that with a start, which works everything out afresh, so a slow machine makes no difference."""
import time

from support import MAX_BATCH
from support.server import new_rig, running_server
from support.traces import Y, everything, record, whole_view


def check_quiet_processor(tasks, count, spacing):
    quiet = range(spacing // 2, spacing * MAX_BATCH, spacing)

    def entry(number):
        return number, (*record(tasks, number)[:4], 7 if number in quiet else number % 7)

    data, others = f"{tasks}_{count}", [n for n in range(1, count + 1) if n not in quiet]
    with running_server(data):
        rig = new_rig()
        for at in range(0, len(others), MAX_BATCH):
            rig.send_buffer(map(entry, others[at:at + MAX_BATCH]))
        began = time.monotonic()
        assert rig.send_buffer(map(entry, quiet)) == (MAX_BATCH, count)
        batch_time = time.monotonic() - began
        seen = everything(whole_view(tasks, count))

    # A start takes the records in order.
    began = time.monotonic()
    with running_server(data):
        start_time = time.monotonic() - began
        assert everything(whole_view(tasks, count)) == seen

    print(f"{count} records of {tasks} tasks: {batch_time:.2f} s, and a start {start_time:.2f} s")
    assert batch_time < 2.5 * start_time


check_quiet_processor(Y, 4_000_000, 244)
check_quiet_processor(50, 1_000_000, 61)
check_quiet_processor(20_000, 1_000_000, 61)
