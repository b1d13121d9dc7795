#!/usr/bin/env python3
"""Reads the pins back from the pictures, and checks the key against what the legends say there."""
import re

from pages import (
    LETTERS, MAP_LEFT, MAP_SIZE, MAP_TOP, PAGE_HEIGHT, PAGE_WIDTH, covers, drizzle, example, read_pages, scan,
)

ENTRY = re.compile(
    r"(?P<letter>[A-Z]): (?P<east>\S+ km \w+), (?P<north>\S+ km \w+)(, beam (?P<beam>\S+) km up)?\n"
    r"  rain (?P<rain>.+), ground (?P<true_rain>.+): (?P<rain_mark>.+)\n"
    r"  wind (?P<wind>[^,]+)(, unwrapped (?P<unwrapped>.+))?, ground .+ of (?P<speed>.+): "
    r"(?P<wind_mark>.+)\n"
)
DARK, LIGHT = {"lettering", "missing data, pin"}, {"page", "missing data, halo"}
RING = [(down, right) for down in range(-3, 4) for right in range(-3, 4) if 8 <= down**2 + right**2 <= 13]


def signed(words):
    size = float(words.split()[0])
    return -size if words.endswith(("west", "south", "toward")) else size


def fits(label, words):
    if not words[0].isdigit():
        return label == words
    return label not in ("no echo", "under 10") and covers(label, signed(words), 0)


def check_entry(entry, pages, row, column):
    rain, wind, rain_mark, wind_mark, true_rain, true_speed, layout, ground_wind = (
        page.says(row, column) for page in pages
    )
    assert fits(rain, entry["rain"]) and fits(true_rain, entry["true_rain"])
    assert fits(wind, entry["wind"]) and fits(true_speed, entry["unwrapped"] or entry["wind"])
    assert fits(ground_wind, entry["speed"])
    for mark, words in [(rain_mark, entry["rain_mark"]), (wind_mark, entry["wind_mark"])]:
        assert words == mark.replace("radar and rings", "can be trusted")
    assert (entry["beam"] is None) == (rain_mark == "out of range")
    if layout[0].isdigit():
        assert covers(layout, float(entry["beam"]), 0)


def check_pin(letter, page, row, column):
    assert all(page.says(row + down, column + right) in DARK for down, right in RING)

    # Each dot of the letter is two pixels square, and has a light border.
    plate = [[page.says(row + down, column + right) for right in range(4, 16)] for down in range(-11, 5)]
    assert set(plate[0] + plate[-1] + [line[side] for line in plate for side in (0, -1)]) <= LIGHT
    for top, left in [(1, 1), (2, 2)]:
        dots = "".join("#" if label in DARK else "." for line in plate[top:15:2] for label in line[left:11:2])
        assert LETTERS[dots + "." * 10] == letter

    for y in range(max(row - 1, MAP_TOP), min(row + 2, MAP_TOP + MAP_SIZE)):
        for x in range(max(column - 1, MAP_LEFT), min(column + 2, MAP_LEFT + MAP_SIZE)):
            assert page.says(y, x) not in DARK | LIGHT | {"radar and rings"}


def check_changes(page, plain, pixels):
    """Pins change nothing else, hide no lettering, and neither hide missing data nor make any up."""
    near = {(y + down, x + right) for y, x in pixels for down in range(-11, 5) for right in range(-4, 16)}
    assert len(near) == 16 * 20 * len(pixels)
    assert {color for line in page.rows for color in line} <= set(page.labels)
    for y in range(PAGE_HEIGHT):
        for x in range(PAGE_WIDTH if y < MAP_TOP else MAP_LEFT + MAP_SIZE + 30):
            if page.rows[y][x] == plain.rows[y][x]:
                continue
            now, before = page.says(y, x), plain.says(y, x)
            assert (y, x) in near
            assert ("missing data" in now) == (before == "missing data")
            assert now in DARK | LIGHT or before == "radar and rings"
            is_tick = MAP_LEFT - 6 <= x < MAP_LEFT or MAP_TOP + MAP_SIZE <= y < MAP_TOP + MAP_SIZE + 6
            assert before != "lettering" or is_tick


def check(scene, given, options=(), picks=0):
    assert scan(scene, "plain", options=[word for word in options if word != "--quiz"]) == ""
    places = [{"east_km": east, "north_km": north} for east, north in given]
    caption, text = scan({**scene, "places": places}, "quiz", options=options).split("\n", 1)
    pages, plain_pages = read_pages("quiz"), read_pages("plain")
    entries = list(ENTRY.finditer(text))
    assert "".join(entry[0] for entry in entries) == text and len(entries) == len(given) + picks
    assert all(page.caption == caption for page in pages)

    km = scene["radar"]["range_km"] / 300
    pixels = [
        (MAP_TOP + round(299.5 - signed(entry["north"]) / km), MAP_LEFT + round(299.5 + signed(entry["east"]) / km))
        for entry in entries
    ]
    for entry, pixel in zip(entries, pixels):
        check_entry(entry, pages, *pixel)
    for page, plain in zip(pages, plain_pages):
        if page.title.endswith("misleads"):
            assert page.rows == plain.rows
            continue
        for entry, pixel in zip(entries, pixels):
            check_pin(entry["letter"], page, *pixel)
        check_changes(page, plain, pixels)


DRY = drizzle()
del DRY["storm"]["shield"]

check(example("landfall"), [(77.5, -48.5), (70.5, -75.5), (95, -70), (-20.5, -126.5), (-300, 299), (100.5, 0.5)])
check(example("landfall"), [], ["--hour", "3", "--quiz"], picks=6)
check(example("pinhole"), [(-60.3, 120.3)], ["--quiz"], picks=6)
check(drizzle(), [(25.05, -4.95), (27.05, -4.95), (10.05, 20.05), (-4.95, -4.95)])
check(DRY, [], ["--quiz"], picks=1)

# Wind that's "weakened by rain", and wind that's "partly blocked".
check({
    "storm": {
        "eye": {"radius_km": 3, "wall_width_km": 2, "wall_dbz": 60}, "shield": {"radius_km": 1000, "dbz": 25},
        "winds": {"max_mps": 50}, "track": [{"hour": 0, "east_km": 0, "north_km": 40}],
    },
    "radar": {"wavelength": "x", "range_km": 100, "beam_width_deg": 10},
}, [(11.2, 60.2), (-0.5, 36.8)])
check({
    "storm": {
        "eye": {"radius_km": 2, "wall_width_km": 4, "wall_dbz": 50}, "hemisphere": "south",
        "winds": {"max_mps": 75}, "track": [{"hour": 0, "east_km": 0, "north_km": 30}],
    },
    "radar": {"beam_width_deg": 4, "range_km": 60, "wavelength": "s"},
    "hills": [{"east_km": 0.98, "north_km": 10, "height_m": 2000, "radius_km": 1}],
}, [(0.1, 27.7)])

# Every corner and edge, a tight block, the radar's own cross, and a hill.
check(example("landfall"), [
    (east, north) for east in (-300, 0, 299) for north in (-300, 0, 299)
] + [(60, -40), (80, -40), (60, -60), (80, -60), (20, 299), (-70, 30)], ["--quiz"], picks=3)
