#!/usr/bin/env python3
"""Viewers connect and look once the trace has filled the built server's memory."""
from support.server import new_rig, new_viewer, running_server
from support.traces import X, Y, fill
from support.views import X_IN_4096, Y_IN_1920, check_everybody_stays, check_picture, view_of


def look_in_turn(count, view, totals):
    viewers = [new_viewer() for _ in range(count)]
    for viewer in viewers:
        viewer.look(view)
        check_picture(viewer, totals)
    return viewers


def check_newcomers(memory, tasks, count, view, totals):
    with running_server(f"newcomers_{memory}_{tasks}", STET_MEMORY=memory):
        rig = new_rig()
        fill(rig, tasks)
        check_everybody_stays(rig, tasks, look_in_turn(count, view, totals))


def check_restart():
    with running_server("restart", STET_MEMORY="72M"):
        fill(new_rig(), Y)
    with running_server("restart", STET_MEMORY="72M"):
        rig = new_rig()
        fill(rig, Y)
        check_everybody_stays(rig, Y, look_in_turn(1, view_of(32), Y_IN_1920))


check_newcomers("150M", Y, 4, view_of(32), Y_IN_1920)
check_newcomers("300M", Y, 10, view_of(64), Y_IN_1920)
check_newcomers("300M", X, 1, view_of(64, 4_096), X_IN_4096)
check_restart()
