#!/usr/bin/env python3
"""Checks that ordinary views fit on a full server, even after others have taken all they can."""
import random

from support.crowds import Case, check_crowd
from support.traces import LONGEST_STEP

check_crowd(random.Random(2), Case(264, 64, LONGEST_STEP // 2, greedy=6))
