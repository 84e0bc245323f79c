#!/usr/bin/env python3
"""Viewers connect and look once the trace has filled the built server's memory."""
from support import View
from support.server import new_rig, new_viewer, running_server
from support.traces import MAX_BATCH, X, Y, fill, gaps

END = 384_000_000

# Task 1's running, waiting and unknown times, and how many of its columns are flagged.
Y_IN_1920 = (127_500_000, 127_500_000, 1_500_000, 680)
X_IN_4096 = (120_000_000, 84_000_000, 60_000_000, 896)


def view_of(rows, width=1_920, end=END):
    return View(width, 0, end, 1_000_000, tuple(range(1, rows + 1)))


def check_picture(viewer, totals):
    assert all(None not in row for row in viewer.rows)
    assert tuple(map(sum, zip(*viewer.rows[0]))) == totals


def look_in_turn(count, view, totals):
    viewers = [new_viewer() for _ in range(count)]
    for viewer in viewers:
        viewer.look(view)
        check_picture(viewer, totals)
    return viewers


def check_everybody_stays(rig, tasks, viewers):
    confirmed = fill(rig, tasks, MAX_BATCH)
    assert gaps(rig) == (confirmed, [])
    for viewer in viewers:
        viewer.request(b"D")


def check_newcomers(memory, tasks, count, view, totals):
    with running_server(f"newcomers_{memory}_{tasks}", STET_MEMORY=memory):
        rig = new_rig()
        fill(rig, tasks)
        check_everybody_stays(rig, tasks, look_in_turn(count, view, totals))


def check_restart():
    with running_server("restart", STET_MEMORY="72M"):
        fill(new_rig(), Y)
    with running_server("restart", STET_MEMORY="72M"):
        rig = new_rig()
        fill(rig, Y)
        check_everybody_stays(rig, Y, look_in_turn(1, view_of(32), Y_IN_1920))


if __name__ == "__main__":
    check_newcomers("150M", Y, 4, view_of(32), Y_IN_1920)
    check_newcomers("300M", Y, 10, view_of(64), Y_IN_1920)
    check_newcomers("300M", X, 1, view_of(64, 4_096), X_IN_4096)
    check_restart()
