"""Runs the built program, $PROGRAM, and reads its pictures as a person would, lettering and all."""
import json
import math
import os
import subprocess
from pathlib import Path

PROJECT = Path(__file__).resolve().parent.parent
MAP_LEFT, MAP_TOP, MAP_SIZE, PAGE_WIDTH, PAGE_HEIGHT = 80, 84, 600, 1000, 750
LEGEND_LEFT = MAP_LEFT + MAP_SIZE + 30
PAPER = b"\xff\xff\xff"


def example(name):
    return json.loads((PROJECT / f"examples/{name}.json").read_text())


def drizzle():
    """It rains everywhere, in a wind of 20 m/s from the west. Each pixel is 0.1 km."""
    return {
        "storm": {
            "eye": {"radius_km": 1, "wall_width_km": 2, "wall_dbz": 35},
            "shield": {"radius_km": 1000, "dbz": 35},
            "winds": {"max_mps": 0},
            "track": [{"hour": 0, "east_km": -100, "north_km": 0}, {"hour": 1, "east_km": -28, "north_km": 0}],
        },
        "radar": {
            "east_km": 10, "north_km": -5, "elevation_deg": 0, "range_km": 30, "wavelength": "s",
            "wind_limit_mps": 20,
        },
    }


def listed(points):
    """A scene's list of places, or its coast, from each point's km east and north."""
    return [{"east_km": east, "north_km": north} for east, north in points]


def scan(scene, folder, kind="ppm", options=()):
    """Returns what the program prints."""
    Path("scene.json").write_text(json.dumps(scene))
    command = [os.environ["PROGRAM"], "scene.json", "-o", folder, "--format", kind, *options]
    return subprocess.run(command, check=True, stdout=subprocess.PIPE, text=True).stdout


def read_ppm(path):
    magic, size, depth, data = Path(path).read_bytes().split(b"\n", 3)
    width, height = map(int, size.split())
    assert (magic, depth, len(data)) == (b"P6", b"255", 3 * width * height)
    pixels = [data[at:at + 3] for at in range(0, len(data), 3)]
    return [pixels[y * width:(y + 1) * width] for y in range(height)]


def row_height(rows, left=0):
    """From the top of a legend's first box to the top of its second."""
    edge = [line[left + LEGEND_LEFT] for line in rows[MAP_TOP:MAP_TOP + 40]]
    return edge.index(edge[0], edge.index(PAPER))


def legend(rows, left=0):
    """The colors in a page's legend boxes, from the top. The paper's own box is the last."""
    colors, step = [], row_height(rows, left)
    while PAPER not in colors:
        colors.append(rows[MAP_TOP + step * len(colors) + 10][left + LEGEND_LEFT + 15])
    return colors


def map_pixels(range_km):
    """Each map pixel's row and column on the page, and its km east and north of the radar."""
    km = 2 * range_km / MAP_SIZE
    for y in range(MAP_SIZE):
        for x in range(MAP_SIZE):
            yield MAP_TOP + y, MAP_LEFT + x, (x - 299.5) * km, (299.5 - y) * km


def span(label):
    """The least and the most that a label stands for. A wind toward the radar is negative."""
    if label in ("no echo", "under 10"):
        return -math.inf, 10
    if label == "0-2 either way":
        return -2, 2
    numbers = [float(word) for word in label.replace("-", " ").split() if word[0].isdigit()]
    low, high = (numbers + [math.inf])[:2]
    return (-high, -low) if label.endswith(" toward") else (low, high)


def covers(label, value, margin):
    low, high = span(label)
    return low - margin <= value <= high + margin


def read_font():
    lines = (PROJECT / "src/font.txt").read_text().splitlines()
    letters = {"." * 45: " "}
    for top in range(0, len(lines), 10):
        for left in range(0, len(lines[top]), 6):
            letters["".join(line[left:left + 5] for line in lines[top + 1:top + 10])] = lines[top][left]
    return letters


LETTERS = read_font()


class Page:
    """One map in its frame. `column` and `row` say which of the answer's six it is."""

    def __init__(self, picture, column=0, row=0):
        left, top = column * PAGE_WIDTH, row * PAGE_HEIGHT
        self.rows = [line[left:left + PAGE_WIDTH] for line in picture[top:top + PAGE_HEIGHT]]
        self.title = self.text(MAP_LEFT, 14, dot=3)
        self.caption = self.text(MAP_LEFT, 52)
        self.labels = {
            color: self.text(LEGEND_LEFT + 42, MAP_TOP + row_height(self.rows) * entry + 3)
            for entry, color in enumerate(legend(self.rows))
        }

    def text(self, left, top, dot=2, right=PAGE_WIDTH):
        shapes = (
            "".join(
                "." if self.rows[top + y * dot][start + x * dot] == PAPER else "#"
                for y in range(9) for x in range(5)
            )
            for start in range(left, right - 5 * dot + 1, 6 * dot)
        )
        return "".join(LETTERS.get(shape, "?") for shape in shapes).rstrip()

    def says(self, row, column):
        """What the legend says of the color at this pixel of the page."""
        return self.labels[self.rows[row][column]]


def read_pages(folder):
    """The two displays, and then the answer's six maps."""
    answer = read_ppm(f"{folder}/answer.ppm")
    pages = [Page(read_ppm(f"{folder}/rain.ppm")), Page(read_ppm(f"{folder}/wind.ppm"))]
    return pages + [Page(answer, column, row) for row in range(3) for column in range(2)]
