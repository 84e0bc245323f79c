#!/usr/bin/env python3
"""Checks that late and missing records cost the built server about as much as those that come in
order, however many quiet tasks the trace has. It compares processor times, so that a slow or busy
machine makes no difference."""
import os
import resource
import sys
import tempfile

sys.dont_write_bytecode = True
sys.path.insert(0, os.path.join(os.path.dirname(__file__), "..", "demo"))
from built import ADDRESS, RIG_TOKEN, running_server
from client import Rig

BUSY_TASKS, QUIET_TASKS = 7, 16_000
BATCH_SIZE, BATCHES = 20, 1_000
MAX_SLOWDOWN = 4


def make_records(first, tasks, events):
    """Record n is at time 10 * n."""
    return first, [(10 * (first + i), *fields, 0) for i, fields in enumerate(zip(tasks, events))]


def quiet_batch(first):
    return make_records(first, range(100, 100 + QUIET_TASKS), [b"S"] * QUIET_TASKS)


def busy_batch(index):
    steps = range(index * BATCH_SIZE, (index + 1) * BATCH_SIZE)
    tasks = [1 + step % BUSY_TASKS for step in steps]
    events = [[b"W", b"R", b"S"][step % 3] for step in steps]
    return make_records(QUIET_TASKS + 1 + steps[0], tasks, events)


def processor_time():
    usage = resource.getrusage(resource.RUSAGE_CHILDREN)
    return usage.ru_utime + usage.ru_stime


def batches_in(order):
    """The quiet tasks have records at each end of the trace, and none in between. The far end
    arrives halfway, so the batches after that are all late."""
    busy, half = [busy_batch(index) for index in order], len(order) // 2
    far_end = quiet_batch(QUIET_TASKS + 1 + BATCHES * BATCH_SIZE)
    return [quiet_batch(1), *busy[:half], far_end, *busy[half:]]


def cost_of(batches):
    """Returns the seconds that the server takes for these batches, with a restart halfway."""
    data, start, half = tempfile.mkdtemp(dir="."), processor_time(), len(batches) // 2
    for part in [batches[:half], batches[half:]]:
        with running_server(data):
            rig = Rig(ADDRESS, RIG_TOKEN)
            for first, records in part:
                assert rig.send(first, records)[0] == len(records)
    return processor_time() - start


def main():
    indexes = list(range(BATCHES))
    batches = batches_in(indexes[::2] + indexes[1::2])
    usual, cost = cost_of(sorted(batches)), cost_of(batches)
    print(f"in order: {usual:.2f} s, with gaps that are filled afterward: {cost:.2f} s")
    assert cost <= MAX_SLOWDOWN * usual


main()
