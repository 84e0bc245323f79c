#!/usr/bin/env python3
"""Checks that in the least memory, whether there's room for a trace depends on its size and not on
how it came. Each way of sending has to reach four fifths of what fits in order, and give the same
trace. A seed on the command line draws other cases."""
import os
import random
import sys
import tempfile

sys.dont_write_bytecode = True
sys.path.insert(0, os.path.join(os.path.dirname(__file__), "..", "demo"))
from built import ADDRESS, RIG_TOKEN, VIEWER_TOKEN, running_server
from client import Rig, View, Viewer
from traces import STEP, everything, fill, gaps, in_order, send

MEMORY = "72M"

# What fitted in order in the build of commit 4519cc1, by the number of tasks.
FITTED = {7: 643_000, 1_500: 647_000, 10_000: 634_000, 20_000: 624_000, 65_536: 498_000}


def with_restarts(rng, tasks, count):
    """Like each way of sending, this yields wherever the server is to be restarted."""
    first = 1
    for last in sorted(rng.sample(range(1, count), 2)):
        send(Rig(ADDRESS, RIG_TOKEN), tasks, first, last)
        first = last + 1
        yield
    send(Rig(ADDRESS, RIG_TOKEN), tasks, first, count)


WAYS = [with_restarts]


def check_way(steps, tasks, count, expected):
    data = tempfile.mkdtemp(dir=".")
    while True:
        with running_server(data, STET_MEMORY=MEMORY):
            if next(steps, "done") == "done":
                assert everything(tasks, count) == expected
                return


def check_capacity(tasks):
    """Returns how many records fit in order, having looked at them all after a restart."""
    data = tempfile.mkdtemp(dir=".")
    with running_server(data, STET_MEMORY=MEMORY):
        fitted = fill(Rig(ADDRESS, RIG_TOKEN), tasks)
    assert fitted >= 0.95 * FITTED[tasks], fitted
    with running_server(data, STET_MEMORY=MEMORY):
        assert gaps(Rig(ADDRESS, RIG_TOKEN)) == (fitted, [])
        viewer = Viewer(ADDRESS, VIEWER_TOKEN)
        viewer.look(View(100, 0, fitted * STEP, STEP, (1, 2), (0,)))
        assert viewer.status.records == fitted and len(viewer.tasks()) == tasks
    return fitted


def check(rng, tasks):
    count = check_capacity(tasks) * 4 // 5
    expected = in_order(tasks, count)
    for way in WAYS:
        print(f"{count} records of {tasks} tasks, {way.__name__}", flush=True)
        check_way(way(rng, tasks, count), tasks, count, expected)


for task_count in FITTED:
    check(random.Random(f"{task_count} {sys.argv[1:]}"), task_count)
