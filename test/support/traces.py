"""Traces in which the tasks take turns."""
import struct
import tempfile
from collections import namedtuple

from support import FULL, Refused, View
from support.server import new_rig, new_viewer, running_server

X, Y = 60_000, 1_500  # A trace is known by its number of tasks.
PROCESSORS = tuple(range(8))

# Nanoseconds between records. With the longest, a full trace takes up much of the time that the
# protocol allows.
STEP, LONG_STEP, LONGEST_STEP = 1_000, 10_000, 1 << 40

Everything = namedtuple("Everything", "status rows tasks held_times reports")


def record(tasks, number, step=STEP, is_chained=False):
    """Wakes are by interrupts. In a chained trace they're by the task before, so that chains are as
    long as they can be."""
    task, event = 1 + number % tasks, (b"W", b"R", b"S")[number // tasks % 3]
    waker = task - 1 if is_chained and event == b"W" else 0
    return step * number, task, event, waker, number % 8


def send(rig, tasks, first, last, size=1_000):
    """Sends these records in order by `C`, and returns the last reply."""
    for start in range(first, last + 1, size):
        numbers = range(start, min(start + size, last + 1))
        reply = rig.send(start, [record(tasks, number) for number in numbers])
    return reply


def send_buffer(rig, tasks, numbers):
    return rig.send_buffer([(number, record(tasks, number)) for number in numbers])


def unless_full(request, *args):
    """Returns the request's result, or None if it's refused as full."""
    try:
        return request(*args)
    except Refused as refused:
        assert refused.args == (FULL,), refused
        return None


def fill(rig, tasks, size=1_000):
    """Sends the next records until they're refused as full, and returns the last one confirmed."""
    last, _ = gaps(rig)
    while reply := unless_full(send, rig, tasks, last + 1, last + size, size):
        _, last = reply
    return last


def gaps(rig):
    """Returns the highest number, and the first and last numbers of each gap."""
    reply = rig.request(b"G" + bytes(8))
    found = [gap[:2] for gap in struct.iter_unpack(">QQQQ", reply[8:])]
    return int.from_bytes(reply[:8], "big"), found


def whole_view(tasks, count):
    shown = tuple(1 + row * tasks // 24 for row in range(24))
    return View(200, 0, count * STEP, tasks * STEP // 2, shown, PROCESSORS)


def everything(view):
    """Returns what a new viewer gets for this view, with the lists and each processor's report."""
    viewer = new_viewer()
    viewer.look(view)
    reports = [viewer.report(processor, view.start, view.end) for processor in PROCESSORS]
    seen = Everything(viewer.status, viewer.rows, viewer.tasks(), viewer.processors(), reports)
    viewer.close()
    return seen


def in_order(tasks, count):
    """Returns `everything` of a server that gets the records in order, with memory to spare."""
    with running_server(tempfile.mkdtemp(dir=".")):
        send(new_rig(), tasks, 1, count)
        return everything(whole_view(tasks, count))
