#!/usr/bin/env python3
"""Opens data folders that earlier builds saved."""
import os
import subprocess

from support import CONFLICT, Refused, Stall, View, opening
from support.server import new_rig, new_viewer, running_server


def server_on(name):
    packed = os.path.join(os.path.dirname(__file__), f"{name}.tgz")
    subprocess.run(["tar", "xzf", packed], check=True)
    return running_server(name)


# The build of commit 2596606 saved opening.py's records here.
with server_on("old_data"):
    opening.check_view(new_viewer())

# The build of commit 833386d knew nothing of processors. It saved the scenes' `two_processors`
# without them, and a marker on task 3.
with server_on("old_markers"):
    rig, viewer = new_rig(), new_viewer()
    added = viewer.mark(3, 200, 300, "jank")
    viewer.look(View(9, 0, 900, 250, (3,), (0, 1, 2)))
    rows = ["".join(opening.SIGNS[column] for column in row) for row in viewer.rows]
    assert rows == ["??!!!!##?", "?????????", "?????????", "?????????"], rows
    assert viewer.processors() == {}
    marker = (3, "ann", "jank", Stall(200, 600, 0, [(200, 3, 0)]), None, None)
    assert viewer.markers == {1: marker, added: marker}

    assert rig.send(1, [(100, 1, b"R", 0)]) == (0, 10)
    try:
        rig.send(1, [(100, 1, b"R", 0, 0)])
        raise AssertionError("a saved record was given a processor")
    except Refused as refused:
        assert refused.args == (CONFLICT,)
    assert rig.send(11, [(800, 2, b"R", 0, 1), (900, 2, b"S", 0, 1)]) == (2, 12)
    assert viewer.report(1, 0, 900) == (0, 800, 0, [(2, 100)])
