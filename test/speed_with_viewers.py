#!/usr/bin/env python3
"""Checks that viewers of the growing trace don't slow the built server's rig by much."""
import tempfile
import time

from support import NUMBERED, View
from support.server import new_rig, new_viewer, running_server
from support.traces import PROCESSORS, Y, record, send

EARLIER, ADDED, MAX_SLOWDOWN = 1_000_000, 288_000, 3


def requests(first):
    def packed(numbers):
        return b"B" + b"".join(NUMBERED.pack(number, *record(Y, number)) for number in numbers)

    return [packed(range(start, start + 1_000)) for start in range(first, first + ADDED, 1_000)]


def time_with(rig, first, view, viewer_count):
    """The viewers read afterward, so as to take no time from the rig. The updates are small."""
    viewers, bodies = [new_viewer() for _ in range(viewer_count)], requests(first)
    for viewer in viewers:
        viewer.look(view)

    began = time.monotonic()
    for body in bodies:
        rig.request(body)
    taken = time.monotonic() - began

    fresh = new_viewer()
    fresh.look(view)
    for viewer in viewers:
        viewer.wait_for_records(first + ADDED - 1)
        assert viewer.rows == fresh.rows
    for viewer in [*viewers, fresh]:
        viewer.close()
    return taken


def check(view):
    """Other scripts share the machine, so this allows three tries."""
    with running_server(tempfile.mkdtemp(dir=".")):
        rig = new_rig()
        send(rig, Y, 1, EARLIER, 16_000)
        for first in range(EARLIER + 1, EARLIER + 6 * ADDED, 2 * ADDED):
            watched, alone = time_with(rig, first, view, 10), time_with(rig, first + ADDED, view, 0)
            print(f"{view.width} columns: {watched:.2f} s, and {alone:.2f} s with nobody looking")
            if watched <= MAX_SLOWDOWN * alone:
                return
    raise AssertionError("the viewers slowed the rig")


check(View(1_920, 0, 10**10, 1_000_000, tuple(range(1, 33))))

# Only the part of a view that new records can change should cost anything.
check(View(1_024, 10**12, 10**13, 10**12, tuple(range(1, 57)), PROCESSORS))
check(View(4_096, 0, 10**11, 1_000_000, tuple(range(1, 57)), PROCESSORS))
