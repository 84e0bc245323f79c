"""Traces in which the tasks take turns."""
import struct
import tempfile

from support import Refused, View
from support.server import new_rig, new_viewer, running_server

X, Y = 60_000, 1_500  # A trace is known by its number of tasks.
STEP = 1_000  # Nanoseconds between records.
PROCESSORS = tuple(range(8))
MAX_BATCH, FULL = 16_384, 2


def record(tasks, number):
    event = (b"W", b"R", b"S")[number // tasks % 3]
    return STEP * number, 1 + number % tasks, event, 0, number % 8


def send(rig, tasks, first, last, size=1_000):
    """Sends these records in order by `C`, and returns the last reply."""
    for start in range(first, last + 1, size):
        numbers = range(start, min(start + size, last + 1))
        reply = rig.send(start, [record(tasks, number) for number in numbers])
    return reply


def send_buffer(rig, tasks, numbers):
    return rig.send_buffer([(number, record(tasks, number)) for number in numbers])


def fill(rig, tasks, size=1_000):
    """Sends the next records until they're refused as full, and returns the last one confirmed."""
    last, _ = gaps(rig)
    try:
        while True:
            _, last = send(rig, tasks, last + 1, last + size, size)
    except Refused as refused:
        assert refused.args == (FULL,)
        return last


def gaps(rig):
    """Returns the highest number, and the first and last numbers of each gap."""
    reply = rig.request(b"G" + bytes(8))
    found = [gap[:2] for gap in struct.iter_unpack(">QQQQ", reply[8:])]
    return int.from_bytes(reply[:8], "big"), found


def everything(tasks, count):
    """Returns the status, rows, lists and reports that a new viewer gets for this many records."""
    viewer, end = new_viewer(), count * STEP
    shown = tuple(1 + row * tasks // 24 for row in range(24))
    viewer.look(View(200, 0, end, tasks * STEP // 2, shown, PROCESSORS))
    reports = [viewer.report(processor, 0, end) for processor in PROCESSORS]
    seen = viewer.status, viewer.rows, viewer.tasks(), viewer.processors(), reports
    viewer.close()
    return seen


def in_order(tasks, count):
    """Returns `everything` of a server that gets the records in order, with memory to spare."""
    with running_server(tempfile.mkdtemp(dir=".")):
        send(new_rig(), tasks, 1, count)
        return everything(tasks, count)
