#!/usr/bin/env python3
"""Checks that in the least memory, whether there's room for a trace depends on its size and not on
how it came. This takes the most tasks, and slow/fits_with_any_tasks.py takes fewer too."""
import random

from support.orders import FITTED, check_any_order

check_any_order(random.Random(0), max(FITTED))
