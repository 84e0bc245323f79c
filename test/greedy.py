#!/usr/bin/env python3
"""Checks that ordinary views fit on a full server, even after others have taken all they can."""
import random

from crowded import LONGEST_STEP, Case, check

check(random.Random(2), Case(264, 64, LONGEST_STEP // 2, greedy=6))
