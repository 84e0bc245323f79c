"""Views of the first tasks of traces X and Y, and what a viewer should get for them."""
from support import MAX_BATCH, View
from support.traces import fill, gaps

END = 384_000_000

# Task 1's running, waiting and unknown times, and how many of its columns are flagged.
Y_IN_1920 = (127_500_000, 127_500_000, 1_500_000, 680)
X_IN_4096 = (120_000_000, 84_000_000, 60_000_000, 896)


def view_of(rows, width=1_920, end=END):
    return View(width, 0, end, 1_000_000, tuple(range(1, rows + 1)))


def check_picture(viewer, totals):
    assert all(None not in row for row in viewer.rows)
    assert tuple(map(sum, zip(*viewer.rows[0]))) == totals


def check_everybody_stays(rig, tasks, viewers):
    confirmed = fill(rig, tasks, MAX_BATCH)
    assert gaps(rig) == (confirmed, [])
    for viewer in viewers:
        viewer.request(b"D")
