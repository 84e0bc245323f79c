#!/usr/bin/env python3
"""Sends the built server processors' buffers by `B`, at their real sizes."""
import random
import time

from support import FULL, MALFORMED, MAX_BATCH, NUMBERED, Refused, View
from support.server import new_rig, new_viewer, running_server
from support.traces import LONG_STEP, PROCESSORS, everything


def make_buffers(first, count, tasks):
    """Returns each processor's buffer."""
    rng, buffers = random.Random(first), [[] for _ in PROCESSORS]
    for number in range(first, first + count):
        event, processor = rng.choice([b"W", b"R", b"S", b"P"]), rng.choice(PROCESSORS)
        record = (number * LONG_STEP, rng.randint(1, tasks), event, 0, processor)
        buffers[processor].append((number, record))
    return buffers


def cut_at_skips(buffer):
    batches, previous = [], None
    for number, record in buffer:
        if number - 1 != previous:
            batches.append((number, []))
        batches[-1][1].append(record)
        previous = number
    return batches


def check_one_second():
    """Whole buffers are faster than the same ones cut up for `C`, and give the same trace."""
    count = 72_000
    view = View(1_000, 0, count * LONG_STEP, 1_000 * LONG_STEP, tuple(range(1, 57)), PROCESSORS)
    buffers = make_buffers(1, count, tasks=1_500)
    batches = [batch for buffer in buffers for batch in cut_at_skips(buffer)]
    with running_server("cut"):
        rig, start = new_rig(), time.monotonic()
        for first, records in batches:
            rig.send(first, records)
        cut_time = time.monotonic() - start
        expected = everything(view)

    with running_server("whole"):
        rig, start = new_rig(), time.monotonic()
        replies = [rig.send_buffer(buffer) for buffer in buffers]
        whole_time = time.monotonic() - start
        assert [added for added, _ in replies] == [len(buffer) for buffer in buffers]
        assert replies[-1][1] == count
        assert everything(view) == expected
    with running_server("whole"):
        assert everything(view) == expected

    print(f"8 buffers: {whole_time:.2f} s, {len(batches)} batches: {cut_time:.2f} s")
    assert whole_time < cut_time


def check_largest_buffers():
    """One opens a gap before each of its records, and the next fills them all."""
    def buffer_of(numbers):
        return [(number, (number, number, b"R", 0, number % 8)) for number in numbers]

    highest = 2 * MAX_BATCH
    with running_server("largest", STET_MEMORY="72M"):
        rig = new_rig()
        assert rig.send_buffer(buffer_of(range(highest, 0, -2))) == (MAX_BATCH, 0)
        assert rig.send_buffer(buffer_of(range(1, highest, 2))) == (MAX_BATCH, highest)

        # A frame with room for one more record is refused as soon as its size is known.
        rig.socket.sendall((1 + (MAX_BATCH + 1) * NUMBERED.size).to_bytes(4, "big"))
        assert rig.read_frame() == ("e", bytes([MALFORMED]))


def record_count():
    viewer = new_viewer()
    viewer.wait_until(lambda: viewer.status)
    return viewer.status.records


def check_full_memory():
    """Memory runs out partway through a buffer. The rig is told, and none of that one is kept."""
    count, added = 120_000, 0
    with running_server("full_memory", STET_MEMORY="72M"):
        rig = new_rig()
        try:
            for first in range(1, 10 * count, count):
                for buffer in make_buffers(first, count, tasks=60_000):
                    added += rig.send_buffer(buffer)[0]
            raise AssertionError("memory never filled")
        except Refused as refused:
            assert refused.args == (FULL,)
        assert record_count() == added > 0
    with running_server("full_memory", STET_MEMORY="72M"):
        assert record_count() == added


check_one_second()
check_largest_buffers()
check_full_memory()
