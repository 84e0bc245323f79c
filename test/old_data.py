#!/usr/bin/env python3
"""Opens a data folder to which the build of commit 2596606 saved opening.py's records."""
import os
import subprocess
import sys

sys.dont_write_bytecode = True
sys.path.insert(0, os.path.join(os.path.dirname(__file__), "..", "demo"))
import opening
from built import ADDRESS, VIEWER_TOKEN, running_server
from client import Viewer

subprocess.run(["tar", "xzf", os.path.join(os.path.dirname(__file__), "old_data.tgz")], check=True)
with running_server("old_data"):
    opening.check_view(Viewer(ADDRESS, VIEWER_TOKEN))
