#!/usr/bin/env python3
"""Checks that viewers can't shut the rig out. Only the built server has a memory limit to fill."""
import random
import socket
import struct
import tempfile
import threading
import time
from collections import Counter
from concurrent.futures import ThreadPoolExecutor

from support import (
    DENIED, FULL, MALFORMED, MAX_BATCH, Refused, Rig, View, Viewer, opening, pack_text,
)
from support.server import ADDRESS, RIG_TOKEN, VIEWER_TOKEN, new_rig, new_viewer, running_server


def new_server(megabytes):
    return running_server(tempfile.mkdtemp(dir="."), STET_MEMORY=f"{megabytes}M")


def frame(body):
    return struct.pack(">I", len(body)) + body


def hello(role, token):
    return frame(b"H\x01" + role + pack_text(token))


def refusal(code):
    return frame(b"e" + bytes([code]))


def connect(sent=b""):
    connection = socket.create_connection(ADDRESS, timeout=60)
    connection.sendall(sent)
    return connection


def all_sent_for(request):
    """Returns once the server has closed the connection."""
    with connect(request) as connection, connection.makefile("rb") as replies:
        return replies.read()


def join(kind, patience=0):
    """Returns a new Rig or Viewer, or none if it's refused as full for that many seconds."""
    deadline = time.monotonic() + patience
    while True:
        try:
            return kind(ADDRESS, RIG_TOKEN if kind is Rig else VIEWER_TOKEN)
        except Refused as refused:
            assert refused.args == (FULL,)
        if time.monotonic() >= deadline:
            return None
        time.sleep(0.02)


def fill_with_viewers():
    viewers = list(iter(lambda: join(Viewer), None))
    assert len(viewers) >= 10
    return viewers


def reset(client):
    client.socket.setsockopt(socket.SOL_SOCKET, socket.SO_LINGER, struct.pack("ii", 1, 0))
    client.close()


def reset_while_leading(viewer):
    viewer.look(View(1, 0, 1, 0, ()), lead=True)
    reset(viewer)


def send_malformed(client):
    """Returns the client, which hasn't closed its own end."""
    client.socket.sendall(frame(b"?"))
    assert client.input.read().endswith(refusal(MALFORMED))
    return client


def two_rigs_fit_beside_all_the_viewers():
    viewers = fill_with_viewers()
    first, second = new_rig(), new_rig()
    assert all_sent_for(hello(b"V", VIEWER_TOKEN)) == refusal(FULL)
    assert all_sent_for(hello(b"V", RIG_TOKEN)) == refusal(DENIED)
    assert first.send(1, opening.RECORDS[:3]) == (3, 3)
    assert second.send(4, opening.RECORDS[3:]) == (4, 7)
    for viewer in viewers:
        opening.check_view(viewer)


def viewers_that_keep_trying_do_no_harm():
    viewers, is_over = fill_with_viewers(), threading.Event()

    def keep_trying():
        while not is_over.wait(0.1):
            assert join(Viewer) is None

    with ThreadPoolExecutor(5) as pool:
        trying = [pool.submit(keep_trying) for _ in range(5)]
        try:
            for number in range(1, 21):
                rig = new_rig()
                assert rig.send(number, [(number, 1, b"R", 0)]) == (1, number)
                rig.close()
                time.sleep(0.1)
        finally:
            is_over.set()
    for tries in trying:
        tries.result()
    for viewer in viewers:
        viewer.wait_for_records(20)


def a_viewer_that_leaves_frees_its_place():
    viewers, gone = fill_with_viewers(), []
    for leave in [Viewer.close, reset_while_leading, send_malformed]:
        gone.append(leave(viewers.pop(0)))
        viewers.append(join(Viewer, patience=5))
        assert viewers[-1] and join(Viewer) is None
    rigs = [join(Rig), join(Rig)]
    assert all(rigs)


def a_rush_fills_just_the_places():
    kinds = [Viewer] * 50 + [Rig] + [Viewer] * 50 + [Rig]
    with ThreadPoolExecutor(len(kinds)) as pool:
        clients = list(pool.map(join, kinds))
    assert Counter(type(client) for client in clients if client) == {Viewer: 10, Rig: 2}


def unfinished_hellos_give_way_to_the_rig():
    """There are more of them than the listener has slots."""
    viewers, first = fill_with_viewers(), new_rig()
    stalled = [connect(hello(b"V", VIEWER_TOKEN)[:9]) for _ in range(700)]
    time.sleep(0.2)
    assert new_rig().send(1, opening.RECORDS[:3]) == (3, 3)
    assert first.send(4, opening.RECORDS[3:]) == (4, 7)
    for viewer in viewers:
        opening.check_view(viewer)
    for connection in stalled:
        connection.close()


def the_least_memory_holds_the_largest_view():
    """The trace fills over half of it. Reading a lane has to build one if its task has no records,
    as the last has, or if a record is missing."""
    viewer, rigs = new_viewer(), [join(Rig), join(Rig)]
    viewer.look(View(4_096, 0, 10_000_000, 5, tuple(range(1, 65))))
    for batch in range(40):
        first = MAX_BATCH * batch + (2 if batch else 1)
        numbers = range(first, first + MAX_BATCH)
        rigs[batch % 2].send(first, [(n, 1 + n % 63, [b"R", b"S"][n % 2], 0) for n in numbers])
        viewer.wait_for_records(MAX_BATCH * (batch + 1))


def hang_up(client):
    """Returns once the server has closed its end too."""
    client.socket.shutdown(socket.SHUT_WR)
    client.input.read()
    client.close()


def hang_up_in_a_frame(client):
    client.socket.sendall(frame(b"G" + bytes(8))[:6])
    hang_up(client)


def reset_in_an_update(viewer):
    viewer.request(b"V" + struct.pack(">HQQQ64I", 4_096, 0, 4_096, 0, *range(1, 65)))
    reset(viewer)


def any_crowd_is_let_in_by_the_rule(places, seed):
    """Rigs and viewers come and go in any order, among connections that never get in. README.md
    says who is let in, and nobody who's in is dropped."""
    rng, inside, outside = random.Random(seed), {Rig: [], Viewer: []}, []
    closes = [hang_up, hang_up_in_a_frame, send_malformed]
    ways_to_leave = {Rig: closes, Viewer: [*closes, reset_while_leading, reset_in_an_update]}

    def arrive(kind):
        rigs, viewers = len(inside[Rig]), len(inside[Viewer])
        fits = rigs + viewers < places and (kind is Rig or viewers < places - 2)
        is_kept = kind is Rig and rigs < 2  # Others may have to wait for a reset to be noticed.
        client = join(kind, patience=5 if fits and not is_kept else 0)
        assert bool(client) == fits, f"{kind.__name__}, with {rigs} rigs and {viewers} viewers in"
        if client:
            inside[kind].append(client)
        return fits

    for number in range(1, 41):
        for kind in rng.choices([Rig, Viewer], k=rng.randrange(4)):
            if inside[kind]:
                client = inside[kind].pop(rng.randrange(len(inside[kind])))
                outside.append(rng.choice(ways_to_leave[kind])(client))
        opener = rng.choice([b"", hello(b"V", VIEWER_TOKEN)[:9], hello(b"R", VIEWER_TOKEN)])
        outside += [connect(opener) for _ in range(rng.randrange(3))]
        if rng.random() < 0.5:
            while arrive(Viewer):
                pass
            outside.append(connect(hello(b"V", VIEWER_TOKEN)))
            assert outside[-1].recv(6, socket.MSG_WAITALL) == refusal(FULL)
        for kind in rng.choices([Rig, Viewer], k=rng.randrange(5)):
            arrive(kind)

        assert all_sent_for(hello(b"V", RIG_TOKEN)) == refusal(DENIED)
        for rig in inside[Rig]:
            rig.send(number, [(number, 1, b"R", 0)])
        for viewer in inside[Viewer]:
            viewer.tasks()


for check in [
    two_rigs_fit_beside_all_the_viewers,
    viewers_that_keep_trying_do_no_harm,
    a_viewer_that_leaves_frees_its_place,
    a_rush_fills_just_the_places,
    unfinished_hellos_give_way_to_the_rig,
]:
    with new_server(300):
        check()

with new_server(72):
    the_least_memory_holds_the_largest_view()

for megabytes, places in [(72, 3), (119, 4), (300, 12), (1_024, 42)]:
    for seed in range(3):
        with new_server(megabytes):
            any_crowd_is_let_in_by_the_rule(places, seed)
