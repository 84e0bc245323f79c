#!/usr/bin/env python3
"""Checks that the built server tells a rig when its memory is full, and keeps it connected."""
import random

from support import FULL, MAX_BATCH, Refused, View
from support.server import new_rig, new_viewer, running_server
from support.traces import PROCESSORS, STEP, X, Y, fill, gaps, record, send, send_buffer


def check_largest_batches():
    with running_server("largest", STET_MEMORY="72M"):
        rig = new_rig()
        confirmed = fill(rig, X, MAX_BATCH)
        assert gaps(rig) == (confirmed, [])


def check_ordinary_view(highest):
    viewer = new_viewer()
    viewer.look(View(1_920, 0, highest * STEP, STEP, tuple(range(1, 25)), PROCESSORS))
    assert viewer.status.end == highest * STEP


def send_bare(rig, tasks, numbers):
    return rig.send(numbers[0], [record(tasks, number)[:4] for number in numbers])


def send_at_once(rig, tasks, numbers):
    return send(rig, tasks, numbers[0], numbers[-1], MAX_BATCH)


def send_spread(rig, tasks, numbers):
    return send_buffer(rig, tasks, range(numbers[0], numbers[0] + 2 * len(numbers), 2))


def send_name(rig, _tasks, numbers):
    rig.name(len(numbers), "worker")


def check_every_request(rng, tasks, has_viewer):
    """However full memory gets, each request is answered, and one that's refused adds nothing."""
    with running_server(f"{tasks}_{has_viewer}", STET_MEMORY="72M"):
        rig = new_rig()
        if has_viewer:
            viewer = new_viewer()
            viewer.look(View(4_096, 0, STEP, STEP, tuple(range(1, 65))))
        highest, refusals = fill(rig, tasks), 0
        for _ in range(100):
            request = rng.choice([send_bare, send_at_once, send_spread, send_name])
            size = rng.choice([1, 30, 300, 1_000, 3_000, MAX_BATCH])
            try:
                request(rig, tasks, range(highest + 1, highest + 1 + size))
                highest = gaps(rig)[0]
            except Refused as refused:
                assert refused.args == (FULL,) and gaps(rig)[0] == highest
                refusals += 1
        assert refusals > 0
        if not has_viewer:
            check_ordinary_view(highest)


check_largest_batches()
for task_count in [7, Y, X]:
    for with_viewer in [False, True]:
        check_every_request(random.Random(task_count), task_count, with_viewer)
