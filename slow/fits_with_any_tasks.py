#!/usr/bin/env python3
"""Runs test/fits_in_any_order.py's checks for each number of tasks, which takes about two minutes.
Start it in an empty folder, with the built program's path in PROGRAM and a free port in PORT. A
seed on the command line draws other cases."""
import os
import random
import sys

sys.path.insert(0, os.path.join(os.path.dirname(__file__), "..", "test"))
from support.orders import FITTED, check_any_order

for tasks in FITTED:
    check_any_order(random.Random(f"{tasks} {sys.argv[1:]}"), tasks)
