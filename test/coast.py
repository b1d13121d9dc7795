#!/usr/bin/env python3
"""Reads the coast back from the pictures, and checks that it changes nothing else."""
import math
from pathlib import Path

from keys import PIN, around, pixel_of, read_key
from pages import LEGEND_LEFT, MAP_LEFT, MAP_SIZE, MAP_TOP, PAGE_HEIGHT, drizzle, example, listed, read_pages, scan

COAST = ["missing data, coast", "coast"]


def walk(shore, radar):
    """Steps along the coast, a quarter of a pixel at a time, as (row, column) on the page."""
    km = radar["range_km"] / 300
    corners = [
        (MAP_TOP + 300 - (north - radar.get("north_km", 0)) / km, MAP_LEFT + 300 + (east - radar.get("east_km", 0)) / km)
        for east, north in shore
    ]
    for start, end in zip(corners, corners[1:]):
        steps = math.ceil(4 * math.dist(start, end)) + 1
        for step in range(steps + 1):
            yield tuple(a + (b - a) * step / steps for a, b in zip(start, end))


def pixels_within(reach, steps):
    """The map's pixels whose centers are this near to a step."""
    return {
        (y, x)
        for row, column in steps
        for y in range(max(int(row) - 1, MAP_TOP), min(int(row) + 2, MAP_TOP + MAP_SIZE))
        for x in range(max(int(column) - 1, MAP_LEFT), min(int(column) + 2, MAP_LEFT + MAP_SIZE))
        if math.dist((y + 0.5, x + 0.5), (row, column)) < reach
    }


def check_legend(page, plain):
    labels, before = list(page.labels.values()), list(plain.labels.values())
    assert [label for label in labels if label not in COAST] == before
    assert [label for label in labels if label in COAST] == (COAST if "missing data" in before else ["coast"])
    assert {color for line in page.rows for color in line} <= set(page.labels)


def check_line(page, plain, inner, outer, pins):
    """The coast is whole but for pins, is all that changes, and neither hides missing data nor makes any up."""
    drawn = {
        (y, x) for y in range(PAGE_HEIGHT) if page.rows[y][:LEGEND_LEFT] != plain.rows[y][:LEGEND_LEFT]
        for x in range(LEGEND_LEFT) if page.rows[y][x] != plain.rows[y][x]
    }
    assert inner - pins <= drawn <= outer - pins
    for pixel in drawn:
        assert page.says(*pixel) == ("missing data, coast" if plain.says(*pixel) == "missing data" else "coast")


def check(scene, shore, given, options=(), is_on_map=True):
    scene = {**scene, "places": listed(given)}
    plain_key = scan(scene, "plain", options=options)
    key = scan({**scene, "coast": listed(shore)}, "coast", options=options)
    assert plain_key.splitlines() == [
        line.rsplit(", ", 1)[0] if line.endswith(" km from the coast") else line for line in key.splitlines()
    ]

    steps = list(walk(shore, scene["radar"]))
    inner, outer = pixels_within(0.99, steps), pixels_within(1.01, steps)
    assert bool(inner) == is_on_map
    entries = read_key(key)[1] if key else []
    pins = around([pixel_of(entry, scene["radar"]) for entry in entries], PIN)
    for page, plain in zip(read_pages("coast"), read_pages("plain")):
        if page.title.endswith("misleads"):
            assert page.rows == plain.rows
            continue
        check_legend(page, plain)
        check_line(page, plain, inner, outer, pins)


def check_empty_list():
    scene = {**drizzle(), "places": listed([(25.05, -4.95)])}
    assert scan(scene, "plain") == scan({**scene, "coast": []}, "empty")
    for name in ["rain", "wind", "answer"]:
        assert Path(f"plain/{name}.ppm").read_bytes() == Path(f"empty/{name}.ppm").read_bytes()
    assert not any("coast" in label for page in read_pages("empty") for label in page.labels.values())


LANDFALL = example("landfall")
ISLAND = [
    (round(10 + 12 * math.cos(math.tau * at / 199), 3), round(-5 + 8 * math.sin(math.tau * at / 199), 3))
    for at in range(200)
]

# A winding shore, with given places and then with a quiz's picks, which it mustn't change.
check(
    LANDFALL, [(60, -210), (42, -150), (48, -105), (28, -62), (40, -24), (84, 2), (150, 14), (215, 48)],
    [(70.5, -75.5), (95, -70), (-20.5, -126.5)],
)
check(LANDFALL, [(60, -210), (42, -150), (52, -90), (35, -35), (-10, -10), (5, 120)], [], ["--hour", "3", "--quiz"])

# A radar away from the origin, a repeated point, and legs along the middle of a row and of a column.
check(
    drizzle(), [(0.05, -14.95), (20.05, -14.95), (20.05, -14.95), (20.05, 5.05)],
    [(10.05, -9.95), (23.05, -18.95), (20.05, 12.05), (17.05, -0.95)],
)

# An island with as many points as a coast may have.
check(drizzle(), ISLAND, [(13.05, -1.95), (27.05, -0.95)])

# A coast that's off the map is still in the legends, but an empty list leaves no trace.
check(drizzle(), [(-5000, 95.05), (5000, 95.05)], [(25.05, -4.95), (38.05, 23.05)], is_on_map=False)
check_empty_list()

# Across every edge and along one, through shadows, a hill and the radar. Then through pins there too.
TOUR = [(-400, -400), (400, 400), (0, 300), (-300, 300), (-70, 30), (-20.5, -126.5), (0, -900), (900, 0), (-900, 0)]
check(LANDFALL, TOUR, [])
check(LANDFALL, TOUR, [(-300, -300), (0, 0), (-70, 30), (-20.5, -126.5), (299, 299), (-100, 299)])
