#!/usr/bin/env python3
"""The last buffer that fits in the built server is spread over the whole trace, and the viewers
zoom while its spans are being brought up to date. They may be slow to read their pictures."""
import random
import tempfile
import time
from concurrent.futures import ThreadPoolExecutor

from support import View
from support.crowds import (
    LOST_EVERY, Case, check_with_memory_to_spare, fork, is_accepted, next_numbers, settled,
    viewer_places,
)
from support.server import new_rig, new_viewer, running_server
from support.traces import PROCESSORS, gaps


def check_late_buffer(rng, case, delay):
    print(case, "with a late buffer", flush=True)
    data, limit = tempfile.mkdtemp(dir="."), f"{case.megabytes}M"
    with running_server(data, STET_MEMORY=limit), ThreadPoolExecutor(50) as pool:
        rig, highest = new_rig(), 0
        viewers = [new_viewer() for _ in range(viewer_places(case))]
        while highest < 8_500 * case.megabytes:
            assert is_accepted(rig, case, next_numbers(rig, LOST_EVERY))
            highest, lost = gaps(rig)

        def zoom(own_rng, viewer):
            while not (viewer.view and sent.done()):
                start, tasks = own_rng.randrange(highest), tuple(range(1, 25))
                view = View(1_920, start, highest * case.step, 0, tasks, PROCESSORS)
                viewer.ask_for(view)
                time.sleep(own_rng.choice([0, 0, 0.5]))
                viewer.wait_until(lambda: viewer.view == view and viewer.status)

        def send_late():
            time.sleep(delay)
            return is_accepted(rig, case, [first for first, _ in lost])

        sent = pool.submit(send_late)
        list(pool.map(zoom, [fork(rng) for _ in viewers], viewers))
        assert sent.result()
        seen = settled(viewers)
    check_with_memory_to_spare(data, case, seen)


# The buffer comes just before the viewers read the lanes that it replaces, or just after.
for seconds in [0, 0.01]:
    check_late_buffer(random.Random(3), Case(72, 7), seconds)
    check_late_buffer(random.Random(4), Case(144, 20), seconds)
