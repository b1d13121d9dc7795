#!/usr/bin/env python3
"""Reads all eight maps by their legends' words, and compares them with a storm worked out here."""
import math

from pages import covers, map_pixels, read_pages, scan, span

RANGE_KM, LIMIT, TILT = 90, 22.5, math.radians(2)

# At hour 5, the storm is 30 km east and 40 km north of the radar, moving west at 10 m/s.
SCENE = {
    "storm": {
        "hemisphere": "south",
        "eye": {"radius_km": 15, "wall_width_km": 10, "wall_dbz": 52},
        "shield": {"radius_km": 1000, "dbz": 30},
        "winds": {"max_mps": 70, "inflow_deg": 30, "decay": 0.7},
        "track": [
            {"hour": 3, "east_km": 602, "north_km": -160},
            {"hour": 9, "east_km": 386, "north_km": -160},
        ],
    },
    "radar": {
        "east_km": 500, "north_km": -200, "range_km": RANGE_KM, "elevation_deg": 2,
        "beam_width_deg": 0.2, "wavelength": "c", "wind_limit_mps": LIMIT,
    },
}


def wind_at(east, north, height_km):
    east, north = east - 30, north - 40
    radii = math.hypot(east, north) / 20
    speed = 70 * min(radii, radii ** -0.7) * min((18 - height_km) / 17, 1)
    heading = math.atan2(east, north) + math.radians(90 + 30 * min(radii, 1))
    return speed * math.sin(heading) - 10, speed * math.cos(heading)


def check_rain(shown, truth, mark, from_center):
    if from_center < 15:
        assert truth == "under 10"
    if abs(from_center - 20) < 0.5:
        assert covers(truth, 52, 7.5)

    colors_apart = abs(span(shown)[1] - span(truth)[1]) / 5
    assert colors_apart <= 1 if mark == "can be trusted" else colors_apart >= 1
    if mark == "weakened by rain":
        assert span(shown)[1] < span(truth)[1]


def check_wind(shown, truth, mark, along):
    if shown == "no echo":
        assert (truth, mark) == ("no echo", "no echo, wind unseen")
        return

    # A pixel's gate is up to a quarter of a degree from it, so leave 1.5 m/s either way.
    assert covers(truth, along, 1.5)
    assert any(covers(shown, along + turns * 2 * LIMIT, 1.5) for turns in range(-2, 3))
    if abs(abs(along) - LIMIT) > 1.5:
        assert (mark == "wrapped") == (abs(along) > LIMIT)


def check_trust(shown, mark, ground_speed):
    """A student who takes a trusted color at its fastest never misses most of the wind."""
    if mark == "can be trusted":
        fastest = max(map(abs, span(shown)))
        assert ground_speed - 0.06 <= max(2 * fastest, fastest + 5)


scan(SCENE, "lesson", options=["--hour", "5"])
pages = read_pages("lesson")
marks_seen = set()

for row, column, east, north in map_pixels(RANGE_KM):
    labels = [page.says(row, column) for page in pages]
    rain, wind, rain_mark, wind_mark, true_rain, true_speed, layout, ground_wind = labels
    distance, from_center = math.hypot(east, north), math.hypot(east - 30, north - 40)
    try:
        if distance > RANGE_KM:
            assert [rain, wind, true_speed] == ["missing data"] * 3
            assert [rain_mark, wind_mark] == ["out of range"] * 2
        if ground_wind == "radar and rings":
            continue
        ground_speed = math.hypot(*wind_at(east, north, 0))
        assert covers(ground_wind, ground_speed, 0.06)
        if distance > RANGE_KM:
            continue

        height_km = 0.03 + distance * math.tan(TILT) + distance ** 2 / (2 * 8495)
        if layout == "track and eye":
            assert abs(north - 40) < 0.3 or 2.1 < from_center < 3
        else:
            assert covers(layout, height_km, 0.001)

        eastward, northward = wind_at(east, north, height_km)
        along = (eastward * east + northward * north) / distance * math.cos(TILT)
        check_rain(rain, true_rain, rain_mark, from_center)
        check_wind(wind, true_speed, wind_mark, along)
        check_trust(wind, wind_mark, ground_speed)
        marks_seen |= {rain_mark, wind_mark}
    except AssertionError:
        print(f"At {east:.2f} km east and {north:.2f} km north, the maps say {labels}")
        raise

assert marks_seen >= {
    "can be trusted", "weakened by rain", "wrapped", "crosswind, reads low", "no echo, wind unseen",
}
