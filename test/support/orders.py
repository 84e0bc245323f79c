"""Sends one trace in many ways to a server with the least memory. Each way has to reach four fifths
of what fits in order, and give the same trace."""
import tempfile

from support import MAX_BATCH, View
from support.server import new_rig, new_viewer, running_server
from support.traces import STEP, everything, fill, gaps, in_order, send, send_buffer, whole_view

MEMORY = "72M"

# What fitted in order in the build of commit 4519cc1, by the number of tasks.
FITTED = {7: 643_000, 1_500: 647_000, 10_000: 634_000, 20_000: 624_000, 65_536: 498_000}

# While it's being opened or filled, a gap takes the room of about this many records.
RECORDS_PER_GAP = 5


def with_restarts(rng, tasks, count):
    """Like each way of sending, this yields wherever the server is to be restarted."""
    first = 1
    for last in sorted(rng.sample(range(1, count), 2)):
        send(new_rig(), tasks, first, last)
        first = last + 1
        yield
    send(new_rig(), tasks, first, count)


def with_late_records(rng, tasks, count):
    rig, first, late = new_rig(), 1, rng.sample(range(2, count, 2), 6)
    for number in [*sorted(late), count + 1]:
        send(rig, tasks, first, number - 1)
        first = number + 1
    for number in late[:3]:
        send(rig, tasks, number, number)
    yield
    send_buffer(new_rig(), tasks, late[3:])


def in_shuffled_batches(rng, tasks, count):
    rig = new_rig()
    starts = range(1, count + 1, MAX_BATCH)
    for first in rng.sample(starts, len(starts)):
        send(rig, tasks, first, min(first + MAX_BATCH - 1, count), MAX_BATCH)
    yield


def by_processor(rng, tasks, count, size=9_000, order=list):
    rig, window = new_rig(), 8 * size
    for first in range(1, count + 1, window):
        for start in order(range(first, first + 8)):
            if numbers := range(start, min(first + window, count + 1), 8):
                send_buffer(rig, tasks, numbers)
    yield


def by_shuffled_processors(rng, tasks, count):
    size = rng.choice([9_000, MAX_BATCH])
    return by_processor(rng, tasks, count, size, lambda starts: rng.sample(starts, 8))


def with_a_quiet_processor(rng, tasks, count):
    rig, quiet = new_rig(), set(rng.sample(range(1, count + 1), MAX_BATCH))
    for first in range(1, count + 1, MAX_BATCH):
        numbers = range(first, min(first + MAX_BATCH, count + 1))
        send_buffer(rig, tasks, [number for number in numbers if number not in quiet])
    send_buffer(rig, tasks, quiet)
    yield


# The ways, by how many of their gaps may take room from the four fifths.
WAYS = {
    0: [with_restarts, with_late_records, in_shuffled_batches, by_processor],
    MAX_BATCH: [by_shuffled_processors, with_a_quiet_processor],
}


def check_way(steps, tasks, count, expected):
    data = tempfile.mkdtemp(dir=".")
    while True:
        with running_server(data, STET_MEMORY=MEMORY):
            if next(steps, "done") == "done":
                assert everything(whole_view(tasks, count)) == expected
                return


def check_capacity(tasks):
    """Returns how many records fit in order, having looked at them all after a restart."""
    data = tempfile.mkdtemp(dir=".")
    with running_server(data, STET_MEMORY=MEMORY):
        fitted = fill(new_rig(), tasks)
    assert fitted >= 0.95 * FITTED[tasks], fitted
    with running_server(data, STET_MEMORY=MEMORY):
        assert gaps(new_rig()) == (fitted, [])
        viewer = new_viewer()
        viewer.look(View(100, 0, fitted * STEP, STEP, (1, 2), (0,)))
        assert viewer.status.records == fitted and len(viewer.tasks()) == tasks
    return fitted


def check_any_order(rng, tasks):
    fitted = check_capacity(tasks)
    for open_gaps, ways in WAYS.items():
        count = fitted * 4 // 5 - open_gaps * RECORDS_PER_GAP
        expected = in_order(tasks, count)
        for way in ways:
            print(f"{count} records of {tasks} tasks, {way.__name__}", flush=True)
            check_way(way(rng, tasks, count), tasks, count, expected)
