"""What the scripts in test/ share. None of it is a test by itself. The scripts talk to the server
with the demo's client, whose names they import from here."""
import os
import sys

sys.path.insert(0, os.path.join(os.path.dirname(__file__), "..", "..", "demo"))
from client import NUMBERED, Column, Refused, Report, Rig, Stall, View, Viewer, pack_text

# These are from PROTOCOL.md.
MALFORMED, FULL, DENIED, CONFLICT = 1, 2, 4, 6
MAX_BATCH = 16_384
