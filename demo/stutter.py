#!/usr/bin/env python3
"""Plays a rig and two viewers who hunt one dropped frame. The server's trace has to be empty.

usage: stutter.py HOST PORT RIG_TOKEN LEADER_TOKEN FOLLOWER_TOKEN
"""
import sys

from client import CHAIN_ENDS, Rig, View, Viewer

MS = 1_000_000
TOUCH, UI, RENDER, GC = 310, 2001, 2014, 2020
NAMES = {TOUCH: "InputReader", UI: "ui", RENDER: "RenderThread", GC: "HeapTaskDaemon"}
PROCESSORS = {TOUCH: 0, UI: 1, RENDER: 2, GC: 2}


def record_frames():
    """Twelve frames. In the eighth, the collector keeps the render thread from its processor."""
    # These settle how each task began.
    records = [(0, task, b"S", 0, PROCESSORS[task]) for task in NAMES]

    def work(task, waker, woken_at, runs_at, sleeps_at):
        for at, event in [(woken_at, b"W"), (runs_at, b"R"), (sleeps_at, b"S")]:
            woken_by = waker if event == b"W" else 0
            records.append((round(at * MS), task, event, woken_by, PROCESSORS[task]))

    for frame in range(12):
        at = 16 * frame
        delay = 6 if frame == 7 else 0.1
        work(TOUCH, 0, at, at + 0.1, at + 1)
        work(UI, TOUCH, at + 0.9, at + 1, at + 5)
        work(RENDER, UI, at + 4.8, at + 4.8 + delay, at + 9.5 + delay)
    work(GC, UI, 114, 114.1, 122.8)
    return sorted(records, key=lambda record: record[0])


def symbol(column, size):
    if column.has_stall:
        return "!"
    if column.unknown:
        return "?"
    return "#" if 2 * column.running > size else "+" if column.running else "."


def show(title, viewer):
    view = viewer.view
    print(f"\n{title} ({view.start // MS} to {view.end // MS} ms, "
          f"{viewer.columns_received} columns sent)")
    viewer.columns_received = 0
    labels = [NAMES[task] for task in view.tasks] + [f"processor {n}" for n in view.processors]
    for label, row in zip(labels, viewer.rows):
        picture = "".join(symbol(column, (view.end - view.start) / view.width) for column in row)
        print(f"  {label:15}{picture} {sum(column.running for column in row) / MS:5.1f} ms")

    for marker in viewer.markers.values():
        stall = marker.stall
        print(f'  {marker.author} marked "{marker.note}": '
              f"{NAMES[marker.task]} waited {(stall.end - stall.start) / MS} ms")
        for time, woken, waker in stall.links:
            print(f"    {time / MS} ms: {NAMES.get(waker, 'an interrupt')} woke {NAMES[woken]}")
        print(f"    The chain ends at {CHAIN_ENDS[stall.chain_end]}.")
        report = marker.report
        print(f"    It waited for processor {marker.processor}, which was idle for "
              f"{report.idle / MS} ms and unknown for {report.unknown / MS} ms.")
        for task, time in report.listed:
            print(f"    {NAMES[task]} held it for {time / MS} ms.")


def main(host, port, rig_token, leader_token, follower_token):
    address = (host, int(port))
    rig = Rig(address, rig_token)
    leader, follower = Viewer(address, leader_token), Viewer(address, follower_token)
    for task, name in NAMES.items():
        rig.name(task, name)
    print("# busy   + ran a little   . didn't run   ! stall   ? unknown")

    records = record_frames()
    rig.send(1, records[:49])
    rig.send(71, records[70:])
    leader.wait_for_records(len(records) - 21)
    leader.look(View(60, 0, 180 * MS, 4 * MS, tuple(NAMES), (PROCESSORS[RENDER],)), lead=True)
    marker_id = leader.mark(RENDER, 0, 180 * MS, "dropped frame")
    leader.wait_until(lambda: marker_id in leader.markers and leader.markers[marker_id].report)
    show("The leader, while 21 records are missing", leader)

    rig.send(50, records[49:70])
    leader.wait_for_records(len(records))
    show("The leader, once they've arrived", leader)

    follower.follow(8)
    follower.wait_until(lambda: follower.view and follower.status)
    show(f"A follower of {follower.leader}, at 8 columns", follower)


if __name__ == "__main__":
    if len(sys.argv) != 6:
        sys.exit(__doc__)
    main(*sys.argv[1:])
