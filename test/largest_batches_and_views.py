#!/usr/bin/env python3
"""Runs the built server at its largest sizes: full batches, the largest view, a full board of the
longest chains, and a restart after a kill. Set BATCHES for a longer trace."""
import os
import random
from collections import Counter
from concurrent.futures import ThreadPoolExecutor

from support import MAX_BATCH, View
from support.server import new_rig, new_viewer, running_server
from support.timing import timed
from support.traces import LONG_STEP

BATCHES = int(os.environ.get("BATCHES", 64))
RECORDS = MAX_BATCH * BATCHES
TASKS, ROWS = 3_000, tuple(range(1, 65))
END, STALL_LIMIT = (RECORDS - 1) * LONG_STEP, 4_000 * LONG_STEP


def make_trace():
    """Returns the records, each task's running time, and the waits that are over the limit."""
    rng = random.Random(1)
    records, latest, running, stalls = [], {}, Counter(), []

    def end_span(task, now):
        since, event = latest.get(task, (0, b"S"))
        if event == b"R":
            running[task] += now - since
        if event == b"W" and now - since > STALL_LIMIT:
            stalls.append((task, since, now))
        return {b"S": b"W", b"W": b"R", b"R": b"S"}[event]

    for now in range(0, END + 1, LONG_STEP):
        task = int(TASKS ** rng.random())  # A few tasks are busy, and most are quiet.
        event = end_span(task, now)
        latest[task] = (now, event)
        wakers = (other for other, (_, last) in latest.items() if last == b"R")
        records.append((now, task, event, next(wakers, 0) if event == b"W" else 0))
    for task in latest:
        end_span(task, END)
    return records, running, stalls


def check_picture(viewer, starts, running, stalls):
    width = viewer.view.width
    edges = [END * i // width for i in range(width + 1)]
    for task, row in zip(ROWS, viewer.rows):
        assert sum(column.running for column in row) == running[task]
        unknown = [max(min(edges[i + 1], starts[task]) - edges[i], 0) for i in range(width)]
        assert [column.unknown for column in row] == unknown
        flagged = {
            i
            for stalled, start, end in stalls if stalled == task
            for i in range(width) if edges[i] < end and start < edges[i + 1]
        }
        assert {i for i, column in enumerate(row) if column.has_stall} == flagged


def open_view(width):
    viewer = new_viewer()
    viewer.look(View(width, 0, END, STALL_LIMIT, ROWS))
    return viewer


def send_batches(rig, records, batches):
    for first in (batch * MAX_BATCH for batch in batches):
        assert rig.send(first + 1, records[first:first + MAX_BATCH])[0] == MAX_BATCH


def main():
    records, running, stalls = make_trace()
    starts = {task: now for now, task, _, _ in reversed(records)}
    assert any(task in ROWS for task, _, _ in stalls)
    late = range(BATCHES - 3, 0, -4)

    with running_server(), ThreadPoolExecutor(8) as pool:
        rig, marker = new_rig(), new_viewer()
        viewers = [open_view(width) for width in [1, 7, 64, 333, 1_000, 4_096]]
        watching = [pool.submit(viewer.wait_for_records, RECORDS) for viewer in viewers]
        with timed("sending the records that are on time"):
            send_batches(rig, records, (batch for batch in range(BATCHES) if batch not in late))
        with timed("marking 1,000 stalls"):
            for i in range(1_000):
                end = END - i * 10 * LONG_STEP
                marker.mark(1, end - 500 * LONG_STEP, end, "n" * 255)
        watching.append(pool.submit(marker.wait_for_records, RECORDS))
        with timed("sending the late records"):
            send_batches(rig, records, late)
        for done in watching:
            done.result()
        for viewer in viewers:
            check_picture(viewer, starts, running, stalls)
        assert sum(len(each.stall.links) == 64 for each in marker.markers.values()) > 900

    with timed("starting again and checking"), running_server():
        with timed("the largest view"):
            viewer = open_view(4_096)
        assert viewer.rows == viewers[-1].rows
        assert viewer.markers == marker.markers == viewers[0].markers
        assert Counter({task: total for task, (_, total) in viewer.tasks().items()}) == running


main()
