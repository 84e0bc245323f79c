#!/usr/bin/env python3
"""Checks that a trace which fits in the built server's memory still fits if the server is restarted
before its gaps are filled."""
from support.server import new_rig, running_server

# The trace takes about 65 MB, and the server refuses records from three quarters of its limit.
MEMORY = "116M"
BATCH_SIZE, BATCHES = 10_000, 100


def send_trace(batch_size):
    rig = new_rig()
    for first in range(1, BATCHES * BATCH_SIZE, BATCH_SIZE):
        numbers = range(first, first + batch_size)
        _, complete = rig.send(first, [(n, 1 + n % 7, [b"R", b"S"][n % 2], 0) for n in numbers])
    return complete


with running_server(STET_MEMORY=MEMORY):
    assert send_trace(BATCH_SIZE - 1) == BATCH_SIZE - 1

with running_server(STET_MEMORY=MEMORY):
    assert send_trace(BATCH_SIZE) == BATCHES * BATCH_SIZE
