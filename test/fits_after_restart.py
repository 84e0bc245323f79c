#!/usr/bin/env python3
"""Restarts the built server on traces of many tasks that take much of its memory."""
from support import Stall, View
from support.server import new_rig, new_viewer, running_server
from support.traces import X, fill, gaps, send, send_buffer


def check_adding():
    with running_server("half", STET_MEMORY="72M"):
        send(new_rig(), X, 1, 250_000)
    with running_server("half", STET_MEMORY="72M"):
        rig, viewer = new_rig(), new_viewer()
        added = viewer.mark(1, 0, 10**9, "")
        viewer.wait_until(lambda: added in viewer.markers and viewer.markers[added].report)
        stall = Stall(180_000_000, 240_000_000, 0, [(180_000_000, 1, 0)])
        assert viewer.markers[added] == (1, "ann", "", stall, 0, (60_000_000, 0, 0, []))
        assert send(rig, X, 250_001, 250_001) == (1, 250_001)
        assert send_buffer(rig, X, [250_002]) == (1, 250_002)
        assert send(rig, X, 250_003, 430_000)[1] == 430_000


def check_looking(count):
    viewer, turn = new_viewer(), 60_000_000
    viewer.wait_until(lambda: viewer.status)
    assert viewer.status == (1_000, 1_000 * count, count, 0)
    assert gaps(new_rig()) == (count, [])
    viewer.look(View(4, turn, 5 * turn, 50_000_000, (1,)))
    running, asleep, stalled = (turn, 0, 0, False), (0, 0, 0, False), (0, turn, 0, True)
    assert viewer.rows == [[running, asleep, stalled, running]]


check_adding()

with running_server("most", STET_MEMORY="72M"):
    send(new_rig(), X, 1, 500_000)
with running_server("most", STET_MEMORY="72M"):
    check_looking(500_000)

with running_server("full", STET_MEMORY="300M"):
    confirmed = fill(new_rig(), X)
with running_server("full", STET_MEMORY="300M"):
    check_looking(confirmed)
