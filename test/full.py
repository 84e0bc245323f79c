#!/usr/bin/env python3
"""Checks that the built server tells a rig when its memory is full, and keeps it connected."""
import os
import sys

sys.dont_write_bytecode = True
sys.path.insert(0, os.path.join(os.path.dirname(__file__), "..", "demo"))
from built import ADDRESS, RIG_TOKEN, running_server
from client import Rig
from traces import MAX_BATCH, X, fill, gaps

with running_server("largest", STET_MEMORY="72M"):
    rig = Rig(ADDRESS, RIG_TOKEN)
    confirmed = fill(rig, X, MAX_BATCH)
    assert gaps(rig) == (confirmed, [])
