"""Runs the built server."""
import os
import subprocess
from contextlib import contextmanager

from support import Rig, Viewer

ADDRESS = ("127.0.0.1", int(os.environ["PORT"]))
RIG_TOKEN, VIEWER_TOKEN = "the-rigs-test-token", "anns-own-test-token"


@contextmanager
def running_server(data="data", **settings):
    """Enters once the server is listening, and kills it afterward."""
    tokens = {"RIG_TOKENS": f"rig:{RIG_TOKEN}", "VIEWER_TOKENS": f"ann:{VIEWER_TOKEN}"}
    command = [os.environ["PROGRAM"], "--listen", "%s:%d" % ADDRESS, "--data", data]
    env = {**os.environ, **tokens, **settings}
    with subprocess.Popen(command, env=env, stdout=subprocess.PIPE) as server:
        try:
            assert server.stdout.readline().startswith(b"listening")
            yield
        finally:
            server.kill()


def new_rig():
    return Rig(ADDRESS, RIG_TOKEN)


def new_viewer():
    return Viewer(ADDRESS, VIEWER_TOKEN)
