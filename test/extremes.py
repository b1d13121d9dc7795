#!/usr/bin/env python3
"""Runs the built program, $PROGRAM, on scenes at the ends of every range, and on a crowded one."""
import json
import random
from subprocess import CalledProcessError

from pages import example, scan

POSITION, LENGTH, DBZ = (-5000, 0, 0, 5000), (0.1, 1000), (0, 70)
SHORE = (-5000, 0, 5e-324, 5000)
pick, pick_shore = random.Random(1).choice, random.Random(2).choice


def extreme_scene():
    east = pick(POSITION)
    from_km, to_km = sorted([pick(LENGTH), pick(LENGTH)])
    return {
        "storm": {
            "eye": {"radius_km": pick(LENGTH), "wall_width_km": pick(LENGTH), "wall_dbz": pick(DBZ)},
            "bands": [{
                "bearing_deg": pick((0, 360)), "turn_deg": pick((10, 1080)),
                "from_km": from_km, "to_km": to_km, "width_km": pick(LENGTH), "dbz": pick(DBZ),
            }],
            "shield": {"radius_km": pick(LENGTH), "dbz": pick(DBZ)},
            "winds": {"max_mps": pick((0, 150)), "inflow_deg": pick((0, 60)), "decay": pick((0, 2))},
            "track": [
                {"hour": 0, "east_km": east, "north_km": 0},
                pick([{"hour": 25, "east_km": east, "north_km": 5000},
                      {"hour": 5e-324, "east_km": east, "north_km": 0}]),
            ],
            "top_km": pick((6, 20)),
            "seed": pick((0, 2**32 - 1)),
        },
        "radar": {
            "east_km": pick(POSITION), "tower_m": pick((1, 1000)), "elevation_deg": pick((0, 45)),
            "beam_width_deg": pick((0.1, 10)), "range_km": pick((10, 1000)),
            "wavelength": pick("sx"), "wind_limit_mps": pick((5, 250)),
        },
        "hills": [{
            "east_km": pick(POSITION), "north_km": pick((0, 0.1, 500)),
            "height_m": pick((0, 9000)), "radius_km": pick(LENGTH),
        }],
    }


def crowded_scene():
    scene = example("landfall")
    scene["storm"]["bands"] *= 10
    scene["storm"]["track"] = [{"hour": at, "east_km": 99 - at, "north_km": at % 7} for at in range(200)]
    scene["hills"] = [
        {"east_km": at % 25 * 16 - 200, "north_km": at // 25 * 16 - 150, "height_m": at, "radius_km": 9}
        for at in range(500)
    ]
    return scene


for scene in [extreme_scene() for _ in range(12)] + [crowded_scene()]:
    radar = scene["radar"]
    scene["places"] = [
        {"east_km": radar.get("east_km", 0) + along, "north_km": along}
        for along in (radar["range_km"] * (at / 7.01 - 1) for at in range(15))
    ]
    scene["coast"] = [{"east_km": pick_shore(SHORE), "north_km": pick_shore(SHORE)} for _ in range(200)]
    try:
        scan(scene, "pictures", "svg", ["--quiz"])
    except CalledProcessError:
        print(json.dumps(scene))
        raise
