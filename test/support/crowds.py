"""Fills a server's memory with records and its places with viewers, who then look, lead and follow
at random while the rig keeps trying."""
import random
import struct
import tempfile
import threading
from collections import namedtuple
from concurrent.futures import ThreadPoolExecutor
from contextlib import ExitStack, suppress

from support import MAX_BATCH, View
from support.server import new_rig, new_viewer, running_server
from support.traces import PROCESSORS, STEP, gaps, record, unless_full

# `step` is the time between records. The `greedy` viewers take the largest views they can.
Case = namedtuple(
    "Case", "megabytes tasks step markers greedy restarts", defaults=[STEP, 0, 0, False]
)

LOST_EVERY = 2_000


def fork(rng):
    return random.Random(rng.random())


def is_accepted(rig, case, numbers):
    buffer = [(n, record(case.tasks, n, case.step, is_chained=True)) for n in numbers]
    return unless_full(rig.send_buffer, buffer) is not None


def next_numbers(rig, count):
    first = gaps(rig)[0] + 1
    return [number for number in range(first, first + count) if number % LOST_EVERY]


def cram(rig, case):
    """Fills memory to the last record, with smaller and smaller buffers."""
    for count in [LOST_EVERY, 100, 2]:
        while is_accepted(rig, case, next_numbers(rig, count)):
            pass


def keep_trying(rng, rig, case, is_over):
    while not is_over.is_set():
        lost = range(LOST_EVERY, gaps(rig)[0], LOST_EVERY)
        late = rng.sample(lost, rng.choice([1, 2, len(lost) // 2]))
        new = next_numbers(rig, rng.choice([2, 1_000, MAX_BATCH]))
        is_accepted(rig, case, rng.choice([late, new]))


def any_view(rng, end, rows, width):
    processors = rng.choice([(), PROCESSORS])
    tasks = tuple(rng.sample(range(1, 65), rows - len(processors)))
    start = rng.randrange(end // 4)
    return View(width, start, rng.choice([end // 2, end, 1 << 61]), end >> 12, tasks, processors)


def act(rng, viewer, end):
    viewer.look(View(1_920, 0, end, 0, tuple(range(1, 33))))
    for _ in range(4):
        if rng.random() < 0.3:
            viewer.follow(1_920)
        else:
            viewer.look(any_view(rng, end, 32, 1_920), lead=rng.random() < 0.5)


def take_what_fits(end):
    """Returns a viewer with the most rows for which it wasn't disconnected."""
    for rows in [64, 48, 32, 24, 16, 8]:
        viewer = new_viewer()
        with suppress(ConnectionError, struct.error):
            viewer.look(View(4_096, 0, end, 0, tuple(range(1, rows + 1))))
            return viewer
    raise AssertionError("an ordinary view was refused")


def viewer_places(case):
    return case.megabytes // 24 - 2


def settled(viewers):
    """Returns what each viewer has, once nothing more is changing."""
    for viewer in viewers * 2:  # An update follows each request.
        viewer.request(b"D")
    return [(viewer.view, viewer.status, viewer.rows, viewer.markers) for viewer in viewers]


def check_with_memory_to_spare(data, case, seen):
    with running_server(data):
        for view, *shown in seen:
            viewer = new_viewer()
            viewer.look(view)
            assert shown == [viewer.status, viewer.rows, viewer.markers]
            assert len(viewer.markers) == case.markers


def check_crowd(rng, case):
    print(case, flush=True)
    data, limit = tempfile.mkdtemp(dir="."), f"{case.megabytes}M"
    with ExitStack() as server, ThreadPoolExecutor(50) as pool:
        server.enter_context(running_server(data, STET_MEMORY=limit))
        rig, viewers = new_rig(), [new_viewer()]
        assert is_accepted(rig, case, next_numbers(rig, 1_000))
        for _ in range(case.markers):
            viewers[0].mark(min(case.tasks, 100), 0, 1_000 * case.step, "long " * 51)
        cram(rig, case)
        if case.restarts:
            server.close()
            server.enter_context(running_server(data, STET_MEMORY=limit))
            rig, viewers = new_rig(), []
            cram(rig, case)

        end = gaps(rig)[0] * case.step
        _greedy = [take_what_fits(end) for _ in range(case.greedy)]
        while len(viewers) + case.greedy < viewer_places(case):
            viewers.append(new_viewer())

        is_over = threading.Event()
        trying = pool.submit(keep_trying, fork(rng), rig, case, is_over)
        try:
            viewers[0].look(any_view(rng, end, 32, 1_920), lead=True)
            for acts in [pool.submit(act, fork(rng), viewer, end) for viewer in viewers]:
                acts.result()
        finally:
            is_over.set()
        trying.result()
        seen = settled(viewers)
    check_with_memory_to_spare(data, case, seen)
