#!/usr/bin/env python3
"""Runs the built server on a million records of 8 processors, with a late batch in the middle and a
full board of markers after it. Set BATCH_SIZE for smaller batches."""
import os
import random
from collections import Counter, deque

from support import MAX_BATCH, Report, View
from support.server import new_rig, new_viewer, running_server
from support.timing import timed
from support.traces import LONG_STEP, PROCESSORS, everything

RECORDS, BATCH_SIZE = 1_000_000, int(os.environ.get("BATCH_SIZE", MAX_BATCH))
TASKS = 1_500
END = (RECORDS - 1) * LONG_STEP
VIEW = View(4_096, 0, END, 0, (), PROCESSORS)
WAITING = 333  # A turn takes three records, so each wait spans about 1,000.


def make_trace():
    """Returns the records, the waits that have ended, and each processor's holds."""
    rng, records, waits = random.Random(1), [], []
    asleep, waiting = deque(range(1, TASKS + 1)), deque()
    running, holds = {}, {processor: [] for processor in PROCESSORS}

    def add(task, event, processor):
        records.append((len(records) * LONG_STEP, task, event, 0, processor))
        return records[-1][0]

    while len(records) < RECORDS:
        task, processor = asleep.popleft(), rng.choice(PROCESSORS)
        waiting.append((task, processor, add(task, b"W", processor)))
        if len(waiting) > WAITING:
            task, processor, woken_at = waiting.popleft()
            if processor in running:
                holder, since = running[processor]
                holds[processor].append((holder, since, add(holder, b"S", processor)))
                asleep.append(holder)
            running[processor] = (task, add(task, b"R", processor))
            waits.append((task, processor, woken_at, records[-1][0]))
    for processor, (holder, since) in running.items():
        holds[processor].append((holder, since, END))
    return records[:RECORDS], [wait for wait in waits if wait[3] <= END], holds


def whole_report(holds):
    totals = Counter()
    for task, start, end in holds:
        totals[task] += min(end, END) - min(start, END)
    shares, unknown = sorted(totals.items(), key=lambda share: (-share[1], share[0])), holds[0][1]
    idle = END - unknown - sum(totals.values())
    return Report(idle, unknown, sum(held for _, held in shares[8:]), shares[:8])


def look_quickly():
    """Returns a new viewer of every processor."""
    viewer = new_viewer()
    with timed("a report of the whole trace", max_seconds=1):
        viewer.report(0, 0, END)
    with timed("a view of every processor", max_seconds=1):
        viewer.look(VIEW)
    return viewer


def checked_reports(viewer):
    """Returns each processor's report, once it has checked that against the viewer's row."""
    seen = everything(VIEW)
    for processor, row, report in zip(PROCESSORS, viewer.rows, seen.reports):
        held = report.unlisted + sum(held for _, held in report.listed)
        assert held == sum(column.running for column in row) == seen.held_times[processor]
        assert report.unknown == sum(column.unknown for column in row)
        assert report.idle + report.unknown + held == END
    return seen.reports


def check_large_trace():
    records, waits, holds = make_trace()
    late = RECORDS // 2 // BATCH_SIZE * BATCH_SIZE
    marked = [wait for wait in waits if wait[2] >= (late + BATCH_SIZE) * LONG_STEP][:100_000:100]

    with running_server():
        rig, marker = new_rig(), new_viewer()
        for first in range(0, RECORDS, BATCH_SIZE):
            if first != late:
                rig.send(first + 1, records[first:first + BATCH_SIZE])
        ids = [marker.mark(task, start, start + 1, "") for task, _, start, _ in marked]
        viewer = look_quickly()
        checked_reports(viewer)
        assert len(viewer.markers) == 1_000 and viewer.markers[ids[0]].report.unknown > 0

        with timed("the late batch", max_seconds=2):
            assert rig.send(late + 1, records[late:late + BATCH_SIZE]) == (BATCH_SIZE, RECORDS)
        viewer.wait_for_records(RECORDS)
        for marker_id, (_, processor, start, end) in zip(ids, marked):
            found = viewer.markers[marker_id]
            assert (found.stall.start, found.stall.end, found.processor) == (start, end, processor)
            assert found.report == viewer.report(processor, start, end)
        assert checked_reports(look_quickly()) == [whole_report(holds[n]) for n in PROCESSORS]

    with running_server():
        restarted = look_quickly()
        assert restarted.rows == viewer.rows and restarted.markers == viewer.markers
        assert checked_reports(restarted) == [whole_report(holds[n]) for n in PROCESSORS]


def check_long_waits():
    """A late batch doesn't go through the holds of waits that it has no bearing on. If it did, this
    would take a step for each of 200 batches, 200 markers and 50,000 holds."""
    count, first = 200, 1_000
    records = [(n, 1 + n % 7, b"R", 0, 0) for n in range(first + 50_000)]
    records[first] = (first, 9, b"W", 0, 0)
    records[-1] = (len(records) - 1, 9, b"R", 0, 0)
    with running_server("long_waits"):
        rig, marker = new_rig(), new_viewer()
        for at in range(count, len(records), 10_000):
            rig.send(at + 1, records[at:at + 10_000])
        for _ in range(count):
            marker.mark(9, first, first + 1, "")
        with timed("late batches before long waits", max_seconds=30):
            for at in reversed(range(count)):
                rig.send(at + 1, records[at:at + 1])


check_large_trace()
check_long_waits()
