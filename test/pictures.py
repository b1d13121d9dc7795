#!/usr/bin/env python3
"""Checks the spec's rules on the files that the built program, $PROGRAM, writes.

It shares nothing with the program: colors are read from the legends as they're drawn, and the
geometry and the wind are worked out again here.
"""
import math
import os
import re
from contextlib import contextmanager
from pathlib import Path
from xml.etree import ElementTree

from pages import PAGE_WIDTH, example, legend, map_pixels, read_ppm, scan


@contextmanager
def one_core():
    """Keeps programs to one core, on the systems that can."""
    if not hasattr(os, "sched_getaffinity"):
        yield
        return
    cores = os.sched_getaffinity(0)
    os.sched_setaffinity(0, {min(cores)})
    yield
    os.sched_setaffinity(0, cores)


def read_svg(path):
    root = ElementTree.parse(path).getroot()
    rows = [[None] * int(root.get("width")) for _ in range(int(root.get("height")))]
    for shape in root:
        color = bytes.fromhex(shape.get("fill")[1:])
        for run in re.findall(r"M(\d+) (\d+)h(\d+)v1H\1z", shape.get("d")):
            x, y, size = map(int, run)
            rows[y][x:x + size] = [color] * size
    return rows


def check_colors_and_repeats():
    scene = example("landfall")
    for kind in ["ppm", "svg"]:
        scan(scene, "first", kind)

    # The repeat has just one core, and replaces another scene's pictures.
    scan(example("pinhole"), "again")
    with one_core():
        scan(scene, "again")
    for name in ["rain", "wind", "answer"]:
        rows = read_ppm(f"first/{name}.ppm")
        assert rows == read_svg(f"first/{name}.svg"), f"{name}: the two formats differ"
        assert Path(f"first/{name}.ppm").read_bytes() == Path(f"again/{name}.ppm").read_bytes()
        if name != "answer":
            colors = legend(rows)
            assert len(set(colors)) == len(colors), f"{name}: two entries share a color"
            assert {pixel for row in rows for pixel in row} <= set(colors), f"{name}: a stray color"


def check_missing_data_and_wrapping():
    # A still storm 40 km north, with rain everywhere, and a mountain 20 km east.
    scan({
        "storm": {
            "eye": {"radius_km": 15, "wall_width_km": 10, "wall_dbz": 45},
            "shield": {"radius_km": 1000, "dbz": 35},
            "winds": {"max_mps": 70, "inflow_deg": 0},
            "track": [{"hour": 0, "east_km": 0, "north_km": 40}],
        },
        "radar": {"range_km": 60, "beam_width_deg": 0.5, "wavelength": "s", "wind_limit_mps": 20},
        "hills": [{"east_km": 20, "north_km": 0, "height_m": 2000, "radius_km": 5}],
    }, "plain")
    rain, wind, answer = (read_ppm(f"plain/{name}.ppm") for name in ["rain", "wind", "answer"])
    missing, guide = legend(rain)[-4:-2]
    wrapped = legend(answer, PAGE_WIDTH)[0]
    away, toward = legend(wind)[:6], legend(wind)[7:13]

    for row, column, east, north in map_pixels(60):
        distance = math.hypot(east, north)
        degrees_off_hill = abs(math.degrees(math.atan2(north, east)))
        shown = (rain[row][column], wind[row][column])
        is_marked = answer[row][PAGE_WIDTH + column] == wrapped
        if distance > 60 or (distance > 21 and degrees_off_hill < 12):
            assert shown == (missing, missing) and not is_marked, (east, north)
            continue
        if distance > 15 and degrees_off_hill < 15.5:
            continue  # This is the hill's flank, which hides some of the beam.
        assert missing not in shown, (east, north)

        radius = math.hypot(east, north - 40)
        if radius < 18:
            continue  # The eye has no echo.
        speed = 70 * (radius / 20 if radius < 20 else math.sqrt(20 / radius))
        along = speed * 40 * east / (radius * distance)

        # A pixel's gate is up to a quarter of a degree from it, so leave 1 m/s either way.
        if abs(abs(along) - 20) > 1:
            assert is_marked == (abs(along) > 20), (east, north, along)
        reading = (along + 20) % 40 - 20
        if 3 < abs(reading) < 19 and shown[1] != guide:
            assert shown[1] in (away if reading > 0 else toward), (east, north, along)


check_colors_and_repeats()
check_missing_data_and_wrapping()
