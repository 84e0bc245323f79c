#!/usr/bin/env python3
"""Two rigs send buffers at once, in so little memory that each buffer leaves a backlog. Meanwhile a
viewer watches and marks. It has to end up with what it would have if the records came in order."""
from concurrent.futures import ThreadPoolExecutor

from support import View
from support.server import new_rig, new_viewer, running_server
from support.traces import PROCESSORS, STEP, X, send, send_buffer

EARLIER, COUNT, SECOND = 72_000, 216_000, 72_000
TASKS = tuple(range(2, 10))
VIEW = View(200, 0, COUNT * STEP, X * STEP // 2, TASKS, PROCESSORS)


def send_buffers(rig, processors):
    added = 0
    for first in range(EARLIER + 1, COUNT, SECOND):
        for processor in processors:
            added += send_buffer(rig, X, range(first + processor, first + SECOND, 8))[0]
    return added


def watch(viewer):
    """Each task's first wait is complete before the buffers, and is marked as they arrive."""
    viewer.look(VIEW)
    for task in TASKS:
        viewer.wait_until(lambda: viewer.status and viewer.status.records > EARLIER + 9_000 * task)
        viewer.mark(task, 0, X * STEP, "")
    viewer.wait_for_records(COUNT)
    viewer.wait_until(lambda: len(viewer.markers) == len(TASKS))
    held_times = viewer.processors()  # By its reply, the last marker has come whole.
    return viewer.rows, viewer.markers, held_times


with running_server("in_order"):
    send(new_rig(), X, 1, COUNT)
    expected = watch(new_viewer())

with running_server("together", STET_MEMORY="72M"), ThreadPoolExecutor() as pool:
    rigs = [new_rig() for _ in range(2)]
    send(rigs[0], X, 1, EARLIER)
    sent = pool.map(send_buffers, rigs, [PROCESSORS[:4], PROCESSORS[4:]])
    seen = pool.submit(watch, new_viewer())
    assert sum(sent) == COUNT - EARLIER
    assert seen.result() == expected
