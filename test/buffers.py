#!/usr/bin/env python3
"""Sends the built server processors' buffers by `B`, at their real sizes."""
import os
import random
import sys

sys.dont_write_bytecode = True
sys.path.insert(0, os.path.join(os.path.dirname(__file__), "..", "demo"))
from built import ADDRESS, RIG_TOKEN, VIEWER_TOKEN, running_server
from client import Refused, Rig, Viewer

BATCH_SIZE, PROCESSORS = 16_384, tuple(range(8))
STEP = 10_000  # Nanoseconds between records.
FULL = 2


def make_buffers(first, count, tasks):
    """Returns each processor's buffer."""
    rng, buffers = random.Random(first), [[] for _ in PROCESSORS]
    for number in range(first, first + count):
        event, processor = rng.choice([b"W", b"R", b"S", b"P"]), rng.choice(PROCESSORS)
        record = (number * STEP, rng.randint(1, tasks), event, 0, processor)
        buffers[processor].append((number, record))
    return buffers


def record_count():
    viewer = Viewer(ADDRESS, VIEWER_TOKEN)
    viewer.wait_until(lambda: viewer.status)
    return viewer.status.records


def check_full_memory():
    """Memory runs out partway through a buffer. The rig is told, and none of that one is kept."""
    count, added = 120_000, 0
    with running_server("full_memory", STET_MEMORY="72M"):
        rig = Rig(ADDRESS, RIG_TOKEN)
        try:
            for first in range(1, 10 * count, count):
                for buffer in make_buffers(first, count, tasks=60_000):
                    added += rig.send_buffer(buffer)[0]
            raise AssertionError("memory never filled")
        except Refused as refused:
            assert refused.args == (FULL,)
        assert record_count() == added > 0
    with running_server("full_memory", STET_MEMORY="72M"):
        assert record_count() == added


check_full_memory()
