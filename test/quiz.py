#!/usr/bin/env python3
"""Reads the pins back from the pictures, and checks the key against what the legends say there."""
from keys import BOX, PLATE_ROWS, RING, around, pixel_of, read_key, signed
from pages import (
    LEGEND_LEFT, LETTERS, MAP_LEFT, MAP_SIZE, MAP_TOP, PAGE_HEIGHT, PAGE_WIDTH, covers, drizzle, example, listed,
    read_pages, scan,
)

DARK, LIGHT = {"lettering", "missing data, pin"}, {"page", "missing data, halo"}


def fits(label, words):
    if not words[0].isdigit():
        return label == words
    return label not in ("no echo", "under 10") and covers(label, signed(words), 0)


def check_entry(entry, pages, row, column):
    rain, wind, rain_mark, wind_mark, true_rain, true_speed, layout, ground_wind = (
        page.says(row, column) for page in pages
    )
    assert fits(rain, entry["rain"]) and fits(true_rain, entry["true_rain"])
    assert fits(wind, entry["wind"]) and fits(true_speed, entry["unwrapped"] or entry["wind"])
    assert fits(ground_wind, entry["speed"])
    for mark, words in [(rain_mark, entry["rain_mark"]), (wind_mark, entry["wind_mark"])]:
        assert words == mark.replace("radar and rings", "can be trusted")
    assert (entry["beam"] is None) == (rain_mark == "out of range")
    if layout[0].isdigit():
        assert covers(layout, float(entry["beam"]), 0)


def check_pin(letter, page, row, column):
    assert all(page.says(row + down, column + right) in DARK for down, right in RING)

    # Each dot of the letter is two pixels square, and has a light border.
    plate = [[page.says(row + down, column + right) for down, right in line] for line in PLATE_ROWS]
    assert set(plate[0] + plate[-1] + [line[side] for line in plate for side in (0, -1)]) <= LIGHT
    for top, left in [(1, 1), (2, 2)]:
        dots = "".join("#" if label in DARK else "." for line in plate[top:15:2] for label in line[left:11:2])
        assert LETTERS[dots + "." * 10] == letter

    for y in range(max(row - 1, MAP_TOP), min(row + 2, MAP_TOP + MAP_SIZE)):
        for x in range(max(column - 1, MAP_LEFT), min(column + 2, MAP_LEFT + MAP_SIZE)):
            assert page.says(y, x) not in DARK | LIGHT | {"radar and rings"}


def check_changes(page, plain, pixels):
    """Pins change nothing else, hide no lettering, and neither hide missing data nor make any up."""
    near = around(pixels, BOX)
    assert len(near) == len(BOX) * len(pixels)
    assert {color for line in page.rows for color in line} <= set(page.labels)
    for y in range(PAGE_HEIGHT):
        for x in range(PAGE_WIDTH if y < MAP_TOP else LEGEND_LEFT):
            if page.rows[y][x] == plain.rows[y][x]:
                continue
            now, before = page.says(y, x), plain.says(y, x)
            assert (y, x) in near
            assert ("missing data" in now) == (before == "missing data")
            assert now in DARK | LIGHT or before == "radar and rings"
            is_tick = MAP_LEFT - 6 <= x < MAP_LEFT or MAP_TOP + MAP_SIZE <= y < MAP_TOP + MAP_SIZE + 6
            assert before != "lettering" or is_tick


def check_key(scene, given, options=(), picks=0):
    """The key agrees with the pictures. Returns its entries, and the pages."""
    caption, entries = read_key(scan({**scene, "places": listed(given)}, "quiz", options=options))
    pages = read_pages("quiz")
    assert len(entries) == len(given) + picks
    assert all(page.caption == caption for page in pages)
    for entry in entries:
        assert (entry["coast"] is not None) == ("coast" in scene)
        check_entry(entry, pages, *pixel_of(entry, scene["radar"]))
    return entries, pages


def check(scene, given, options=(), picks=0):
    """Checks the key, and then the pins, against a run with no places."""
    entries, pages = check_key(scene, given, options, picks)
    pixels = [pixel_of(entry, scene["radar"]) for entry in entries]
    assert scan(scene, "plain", options=[word for word in options if word != "--quiz"]) == ""
    for page, plain in zip(pages, read_pages("plain")):
        if page.title.endswith("misleads"):
            assert page.rows == plain.rows
            continue
        for entry, pixel in zip(entries, pixels):
            check_pin(entry["letter"], page, *pixel)
        check_changes(page, plain, pixels)


DRY = drizzle()
del DRY["storm"]["shield"]

# Places in the eyewall, in the eye, in a hill's shadow and out of range, and wind that wraps each way.
check(example("landfall"), [(77.5, -48.5), (70.5, -75.5), (95, -70), (-20.5, -126.5), (-300, 299), (100.5, 0.5)])

# A quiz that picks all of its places, and one that adds to a given place.
check(example("landfall"), [], ["--hour", "3", "--quiz"], picks=6)
check(example("pinhole"), [(-60.3, 120.3)], ["--quiz"], picks=6)

# A radar away from the origin, two places just 20 pixels apart, and wind at the limit each way.
check(drizzle(), [(25.05, -4.95), (27.05, -4.95), (10.05, 20.05), (-4.95, -4.95)])

# A map with no echo, whose one pick is so far north that its pin runs into the margin.
check(DRY, [], ["--quiz"], picks=1)

# Wind that's "weakened by rain", and wind that's "partly blocked".
check({
    "storm": {
        "eye": {"radius_km": 3, "wall_width_km": 2, "wall_dbz": 60}, "shield": {"radius_km": 1000, "dbz": 25},
        "winds": {"max_mps": 50}, "track": [{"hour": 0, "east_km": 0, "north_km": 40}],
    },
    "radar": {"wavelength": "x", "range_km": 100, "beam_width_deg": 10},
}, [(11.2, 60.2), (-0.5, 36.8)])
check({
    "storm": {
        "eye": {"radius_km": 2, "wall_width_km": 4, "wall_dbz": 50}, "hemisphere": "south",
        "winds": {"max_mps": 75}, "track": [{"hour": 0, "east_km": 0, "north_km": 30}],
    },
    "radar": {"beam_width_deg": 4, "range_km": 60, "wavelength": "s"},
    "hills": [{"east_km": 0.98, "north_km": 10, "height_m": 2000, "radius_km": 1}],
}, [(0.1, 27.7)])

# Every corner and edge, a tight block, the radar's own cross, and a hill.
check(example("landfall"), [
    (east, north) for east in (-300, 0, 299) for north in (-300, 0, 299)
] + [(60, -40), (80, -40), (60, -60), (80, -60), (20, 299), (-70, 30)], ["--quiz"], picks=3)

# The rest check just the key. A radar on a hilltop.
HILLTOP = example("landfall")
HILLTOP["radar"].update(east_km=-70, north_km=30, tower_m=100)
check_key(HILLTOP, [(-69.5, 30.5), (-20.5, -126.5)])

# A beam that crosses the eyewall at top_km.
check_key({
    "storm": {
        "eye": {"radius_km": 20, "wall_width_km": 20, "wall_dbz": 60}, "top_km": 10,
        "winds": {"max_mps": 60}, "track": [{"hour": 0, "east_km": 0, "north_km": 130}],
    },
    "radar": {"wavelength": "s", "beam_width_deg": 0.1, "elevation_deg": 5.35, "range_km": 150},
}, [(0.25, 100.25)])

# The hour at a corner of the track.
LEVEL_RADAR = {"elevation_deg": 0, "range_km": 30, "wavelength": "s"}
TURNING = {**drizzle(), "radar": LEVEL_RADAR}
TURNING["storm"]["track"].append({"hour": 2, "east_km": -28, "north_km": 36})
check_key(TURNING, [(15.05, 0.05), (0.05, 15.05)], ["--hour", "1"])

# A caption whose numbers are all rounded, and a wind that equals the rounded limit.
check_key(
    {**drizzle(), "radar": {**LEVEL_RADAR, "elevation_deg": 0.123, "beam_width_deg": 0.987, "wind_limit_mps": 19.96}},
    [(15.05, 0.05)], ["--hour", "0.126"],
)

# A coast that's a dot, and a place on the map's southwest corner.
check_key({**drizzle(), "radar": LEVEL_RADAR, "coast": listed([(12.05, 4.05)] * 2)}, [(15.05, 0.05), (-30, -30)])
