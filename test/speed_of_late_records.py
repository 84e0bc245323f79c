#!/usr/bin/env python3
"""Checks that late and missing records cost the built server about as much as those that come in
order, however many quiet tasks and markers they have no bearing on. It compares processor times, so
that a slow or busy machine makes no difference."""
import random
import resource
import socket
import tempfile

from support.server import new_rig, new_viewer, running_server

BUSY_TASKS, QUIET_TASKS = 7, 16_000
QUIET_SIZE = QUIET_TASKS + 240
BATCH_SIZE, BATCHES = 20, 1_000
MAX_SLOWDOWN = 4


def numbered(first, events):
    """Record n is at time 10 * n."""
    return first, [(10 * (first + i), *event) for i, event in enumerate(events)]


def quiet_batch(first):
    """It ends with two tasks that wake each other in turn, which makes the longest chain."""
    events = [(100 + i, b"S", 0) for i in range(QUIET_TASKS)]
    for task, other in [(98, 99), (99, 98)] * 40:
        events += [(task, b"R", 0), (other, b"W", task), (task, b"S", 0)]
    return numbered(first, events)


def busy_batch(index):
    steps = range(index * BATCH_SIZE, (index + 1) * BATCH_SIZE)
    events = [(1 + step % BUSY_TASKS, [b"W", b"R", b"S"][step % 3], 0) for step in steps]
    return numbered(QUIET_SIZE + 1 + steps[0], events)


def mark_last_turn(records, count):
    viewer, woken_at = new_viewer(), records[-5][0]
    for _ in range(count):
        viewer.mark(99, woken_at, woken_at + 1, "")
    viewer.socket.shutdown(socket.SHUT_RDWR)


def processor_time():
    usage = resource.getrusage(resource.RUSAGE_CHILDREN)
    return usage.ru_utime + usage.ru_stime


def batches_in(order):
    """The quiet tasks have records at each end of the trace, and none in between. The far end
    arrives halfway, so the batches after that are all late."""
    busy, half = [busy_batch(index) for index in order], len(order) // 2
    far_end = quiet_batch(QUIET_SIZE + 1 + BATCHES * BATCH_SIZE)
    return [quiet_batch(1), *busy[:half], far_end, *busy[half:]]


def cost_of(batches, markers):
    """Returns the seconds that the server takes for these batches, with a restart halfway. Half of
    the markers go at each end of the trace."""
    data, start, half = tempfile.mkdtemp(dir="."), processor_time(), len(batches) // 2
    for part in [batches[:half], batches[half:]]:
        with running_server(data):
            rig = new_rig()
            for first, records in part:
                assert rig.send(first, records)[0] == len(records)
                if len(records) == QUIET_SIZE:
                    mark_last_turn(records, markers // 2)
    return processor_time() - start


def orders():
    """Returns the orders in which a rig might send the batches, by name."""
    rng, indexes = random.Random(1), range(BATCHES)

    def delayed(delay):
        return sorted(indexes, key=lambda index: index + delay(index))

    return {
        "each gap filled at once": delayed(lambda index: 1.5 * (index % 2)),
        "each gap filled after 50 batches": delayed(lambda index: 50 * (index % 2)),
        "gaps filled afterward": [*indexes[::2], *indexes[1::2]],
        "gaps filled afterward, backward": [*indexes[::2], *reversed(indexes[1::2])],
        "gaps never filled": indexes[::2],
        "one processor after another": sorted(indexes, key=lambda index: index % 8),
        "backward": indexes[::-1],
        "shuffled a little": delayed(lambda _: rng.uniform(0, 8)),
        "shuffled a little, and some lost": [
            index for index in delayed(lambda _: rng.uniform(0, 8)) if index % 100 != 3
        ],
        "shuffled": rng.sample(indexes, BATCHES),
    }


def check(names, markers):
    usual = cost_of(sorted(batches_in(range(BATCHES))), markers)
    print(f"in order, with {markers} markers: {usual:.2f} s")
    slow = []
    for name in names:
        cost = cost_of(batches_in(orders()[name]), markers)
        print(f"  {name}: {cost:.2f} s")
        if cost > MAX_SLOWDOWN * usual:
            slow.append(name)
    assert not slow, f"too slow: {slow}"


check(orders(), markers=0)
check(["gaps filled afterward", "shuffled a little", "shuffled"], markers=1_000)
