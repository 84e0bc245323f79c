"""Times a part of a script."""
import time
from contextlib import contextmanager


@contextmanager
def timed(what, max_seconds=float("inf")):
    start = time.monotonic()
    yield
    taken = time.monotonic() - start
    print(f"{what}: {taken:.2f} s")
    assert taken < max_seconds
