"""A small client for the timeline server, written from PROTOCOL.md."""
import socket
import struct
from collections import namedtuple

RECORD = struct.Struct(">QIcI")  # time, task, event, waker
RECORD_ON = struct.Struct(">QIcIB")  # and then a processor
NUMBERED = struct.Struct(">QQIcIB")  # with a number first
CHAIN_ENDS = ["an interrupt", "no earlier wake", "missing records", "the longest chain"]

Status = namedtuple("Status", "start end records missing")
View = namedtuple("View", "width start end limit tasks processors", defaults=[()])
Column = namedtuple("Column", "running waiting unknown has_stall")
Marker = namedtuple("Marker", "task author note stall processor report", defaults=[None, None])
Stall = namedtuple("Stall", "start end chain_end links")
Report = namedtuple("Report", "idle unknown unlisted listed")


class Refused(Exception):
    """Its argument is the refusal's code."""


def pack_text(text):
    data = text.encode()
    return bytes([len(data)]) + data


def split_text(data):
    return data[1:1 + data[0]].decode(), data[1 + data[0]:]


def unpack_report(data):
    return Report(*struct.unpack_from(">QQQ", data), list(struct.iter_unpack(">IQ", data[24:])))


class Connection:
    def __init__(self, address, role, token):
        self.socket = socket.create_connection(address, timeout=60)
        self.input = self.socket.makefile("rb")
        self.request(b"H\x01" + role + pack_text(token))

    def close(self):
        self.input.close()
        self.socket.close()

    def read_frame(self):
        (size,) = struct.unpack(">I", self.input.read(4))
        body = self.input.read(size)
        return chr(body[0]), body[1:]

    def request(self, body):
        """Returns the reply's fields, after applying any updates that come before it."""
        self.socket.sendall(struct.pack(">I", len(body)) + body)
        while True:
            kind, fields = self.read_frame()
            if kind == "e":
                raise Refused(fields[0])
            if kind in "kagitpo":
                return fields
            self.apply(kind, fields)


class Rig(Connection):
    def __init__(self, address, token):
        super().__init__(address, b"R", token)

    def name(self, task, name):
        self.request(b"N" + struct.pack(">I", task) + pack_text(name))

    def send(self, first, records):
        """Either all of the records name a processor, or none does. Returns how many were new, and
        the number up to which none is missing."""
        kind, layout = (b"C", RECORD_ON) if len(records[0]) == 5 else (b"R", RECORD)
        packed = b"".join(layout.pack(*record) for record in records)
        return struct.unpack(">IQ", self.request(kind + struct.pack(">Q", first) + packed))

    def send_buffer(self, buffer):
        """Sends pairs of a number and a record that names a processor, in any order. Returns the
        same as `send`."""
        packed = b"".join(NUMBERED.pack(number, *record) for number, record in buffer)
        return struct.unpack(">IQ", self.request(b"B" + packed))


class Viewer(Connection):
    def __init__(self, address, token):
        self.view = self.status = self.leader = None
        self.rows, self.markers, self.columns_received = [], {}, 0
        super().__init__(address, b"V", token)

    def ask_for(self, view, lead=False):
        rows = (*view.tasks, 0, *view.processors) if view.processors else view.tasks
        fields = struct.pack(f">HQQQ{len(rows)}I", *view[:4], *rows)
        self.request((b"L" if lead else b"V") + fields)

    def look(self, view, lead=False):
        self.ask_for(view, lead)
        self.wait_until(lambda: self.view == view and self.status)

    def follow(self, width):
        self.request(b"F" + struct.pack(">H", width))

    def mark(self, task, start, end, note):
        reply = self.request(b"M" + struct.pack(">IQQ", task, start, end) + pack_text(note))
        return struct.unpack(">Q", reply)[0]

    def tasks(self):
        """Returns each task's name and total running time."""
        found, task = {}, 0
        while page := self.request(b"T" + struct.pack(">I", task)):
            while page:
                task, running = struct.unpack_from(">IQ", page)
                name, page = split_text(page[12:])
                found[task] = (name, running)
        return found

    def processors(self):
        """Returns each processor's total held time."""
        return dict(struct.iter_unpack(">BQ", self.request(b"P")))

    def report(self, processor, start, end):
        return unpack_report(self.request(b"O" + struct.pack(">BQQ", processor, start, end)))

    def wait_until(self, test):
        while not test():
            self.apply(*self.read_frame())

    def wait_for_records(self, count):
        self.wait_until(lambda: self.status and self.status.records == count)

    def apply(self, kind, fields):
        """`status` is None while the picture is partway through an update."""
        if kind == "v":
            numbers = struct.unpack(f">HQQQ{(len(fields) - 26) // 4}I", fields)
            rows = numbers[4:]
            split = rows.index(0) if 0 in rows else len(rows)
            self.view, self.status = View(*numbers[:4], rows[:split], rows[split + 1:]), None
            self.rows = [[None] * self.view.width for _ in self.view.tasks + self.view.processors]
        elif kind == "c":
            self.status = None
            for index, *column in struct.iter_unpack(">HQQQ?", fields[1:]):
                self.rows[fields[0]][index] = Column(*column)
                self.columns_received += 1
        elif kind == "s":
            self.status = Status(*struct.unpack(">QQQQ", fields))
        elif kind == "l":
            self.leader = split_text(fields[1:])[0] if fields else None
        elif kind == "m":
            marker_id, _, task = struct.unpack_from(">QQI", fields)
            author, rest = split_text(fields[20:])
            note, rest = split_text(rest)
            links = list(struct.iter_unpack(">QII", rest[17:]))
            stall = Stall(*struct.unpack_from(">QQB", rest), links) if rest else None
            self.markers[marker_id] = Marker(task, author, note, stall)
        elif kind == "h":
            marker_id, processor = struct.unpack_from(">QB", fields)
            report = unpack_report(fields[9:]) if fields[9:] else None
            marker = self.markers[marker_id]
            self.markers[marker_id] = marker._replace(processor=processor, report=report)
        elif kind == "u":
            del self.markers[struct.unpack(">Q", fields)[0]]
