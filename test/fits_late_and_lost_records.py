#!/usr/bin/env python3
"""Sends the built server late records, lost ones and buffers, with many tasks and little memory."""
from support.server import new_rig, new_viewer, running_server
from support.traces import PROCESSORS, X, everything, gaps, in_order, send, send_buffer, whole_view


def check_late_record():
    count, late = 2_000_000, 1_000_001
    expected = in_order(X, count)
    for kind in "CB":
        with running_server(kind, STET_MEMORY="300M"):
            rig = new_rig()
            send(rig, X, 1, late - 1)
            send(rig, X, late + 1, count)
            reply = send(rig, X, late, late) if kind == "C" else send_buffer(rig, X, [late])
            assert reply == (1, count)
            assert everything(whole_view(X, count)) == expected


def check_lost_records():
    with running_server("lost", STET_MEMORY="300M"):
        rig = new_rig()
        send(rig, X, 1, 100_000)
        lost = range(100_001, 2_300_000, 100_000)
        for number in lost:
            send(rig, X, number + 1, number + 99_999)
        assert gaps(rig) == (2_300_000, [(number, number) for number in lost])
        viewer = new_viewer()
        viewer.wait_until(lambda: viewer.status)
        assert viewer.status[2:] == (2_299_978, 22)


def check_buffers():
    count, second = 432_000, 72_000
    expected = in_order(X, count)
    with running_server("buffers", STET_MEMORY="72M"):
        rig = new_rig()
        for first in range(1, count, second):
            for processor in PROCESSORS:
                numbers = [n for n in range(first, first + second) if n % 8 == processor]
                reply = send_buffer(rig, X, numbers)
        assert reply == (9_000, count)
        assert everything(whole_view(X, count)) == expected


check_late_record()
check_lost_records()
check_buffers()
