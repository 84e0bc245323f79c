#!/usr/bin/env python3
"""A leader and its followers stay while the trace fills the built server's memory, then zoom."""
from concurrent.futures import ThreadPoolExecutor, wait

from support.server import new_rig, new_viewer, running_server
from support.traces import Y, fill
from support.views import END, Y_IN_1920, check_everybody_stays, check_picture, view_of

# What fitted beside these viewers in the build of commit 7027bfd.
FITTED = {"300M": 3_071_000, "72M": 628_000}


def fill_while_reading(rig, viewers):
    """A viewer that reads nothing for a minute is disconnected, and filling may take that long."""
    with ThreadPoolExecutor() as pool:
        filled = pool.submit(fill, rig, Y)
        while wait([filled], timeout=5).not_done:
            for viewer in viewers:
                viewer.processors()
        return filled.result()


def check_zooming(memory, follower_count):
    with running_server(f"zooming_{memory}", STET_MEMORY=memory):
        viewers = [new_viewer() for _ in range(1 + follower_count)]
        rig, (leader, *followers) = new_rig(), viewers
        leader.look(view_of(32, end=END // 4), lead=True)
        for follower in followers:
            follower.follow(1_920)
            follower.wait_until(lambda: follower.view and follower.status)
        assert fill_while_reading(rig, viewers) >= 0.95 * FITTED[memory]
        for quarters in [2, 3, 4]:
            leader.look(view_of(32, end=END * quarters // 4))
            for follower in followers:
                follower.wait_until(lambda: follower.view == leader.view and follower.status)
                assert follower.rows == leader.rows
            assert all(None not in row for row in leader.rows)
        check_picture(leader, Y_IN_1920)
        check_everybody_stays(rig, Y, viewers)


check_zooming("300M", 9)
check_zooming("72M", 0)
