"""A short trace in which each task begins in its own way."""
from support import Column, View

RECORDS = [
    (100, 1, b"W", 0),
    (200, 1, b"R", 0),
    (300, 2, b"P", 0),
    (400, 3, b"R", 0),
    (500, 4, b"W", 1),
    (600, 5, b"S", 0),
    (700, 1, b"S", 0),
]
ROWS = ["?!#####?", "???!!!!?", "????###?", "?????!!?", "??????.?", "????????"]
SIGNS = {
    Column(0, 0, 100, False): "?",
    Column(100, 0, 0, False): "#",
    Column(0, 0, 0, False): ".",
    Column(0, 100, 0, True): "!",
}


def check_view(viewer):
    viewer.look(View(8, 0, 800, 50, (1, 2, 3, 4, 5, 6)))
    rows = ["".join(SIGNS[column] for column in row) for row in viewer.rows]
    assert rows == ROWS, rows
    assert viewer.status == (100, 700, 7, 0)
