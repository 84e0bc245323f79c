#!/usr/bin/env python3
"""Fills the built server's memory to the last record, and its places with viewers. They then look,
lead and follow while the rig keeps trying. Whatever the trace is like, nobody with an ordinary view
may be disconnected, and each has to end up with what it would have with memory to spare."""
import random

from support.crowds import Case, check_crowd
from support.traces import LONGEST_STEP, X, Y

check_crowd(random.Random(0), Case(72, Y, LONGEST_STEP))
check_crowd(random.Random(1), Case(72, X, markers=1_000, restarts=True))
