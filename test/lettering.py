#!/usr/bin/env python3
"""Checks the titles, captions, axes and rings in the files that the built program writes."""
import math

from pages import MAP_LEFT, MAP_SIZE, MAP_TOP, PAPER, Page, example, map_pixels, read_pages, read_ppm, row_height, scan

MAP_BOTTOM = MAP_TOP + MAP_SIZE


def landfall_pages(hour):
    scan(example("landfall"), "later", options=["--hour", hour])
    return read_pages("later")


def check_titles_and_captions():
    pages = landfall_pages("2.5")
    assert [page.title for page in pages] == [
        "Rain display, in dBZ", "Wind display, in m/s along the beam",
        "Where the rain display misleads", "Where the wind display misleads",
        "True rain at the ground, in dBZ", "True speed along the beam, in m/s",
        "Track, hills and beam height, in km", "True wind at the ground, in m/s",
    ]
    for page in pages:
        assert page.caption == "Hour 2.5, C band, 1.6 deg beam at 0.9 deg, wind limit 26 m/s"
        assert list(page.labels.values())[-3:] == ["radar and rings", "lettering", "page"]
        assert row_height(page.rows) == 23


def check_hour_by_eye():
    """This one doesn't read by the program's font."""
    for page in landfall_pages("3"):
        assert [
            "".join(" " if color == PAPER else "#" for color in row[MAP_LEFT:MAP_LEFT + 82:2])
            for row in page.rows[52:70:2]
        ] == [
            "#   #                          ###       ",
            "#   #                         #   #      ",
            "#   #  ###  #   # # ##            #      ",
            "##### #   # #   # ##  #         ##       ",
            "#   # #   # #   # #               #      ",
            "#   # #   # #  ## #           #   #      ",
            "#   #  ###   ## # #            ###    #  ",
            "                                      #  ",
            "                                     #   ",
        ]


def check_axes_and_rings():
    # Each pixel is 0.4 km, and with no --hour, the scan is at the track's first.
    scene = example("pinhole")
    scene["radar"].update(range_km=120, wind_limit_mps=31.5)
    scene["storm"]["track"] = [{"hour": hour, "east_km": -60, "north_km": 120} for hour in (7, 9)]
    scan(scene, "near")
    page = Page(read_ppm("near/rain.ppm"))
    assert page.caption == "Hour 7, S band, 4 deg beam at 1.5 deg, wind limit 31.5 m/s"

    ticks = {km: round(300 + km / 0.4) for km in range(-100, 101, 50)}
    assert [x for x, color in enumerate(page.rows[MAP_BOTTOM + 3]) if color != PAPER] == [
        MAP_LEFT + along + side for along in ticks.values() for side in (-1, 0)
    ]
    assert [y for y in range(MAP_TOP, MAP_BOTTOM) if page.rows[y][MAP_LEFT - 3] != PAPER] == sorted(
        MAP_BOTTOM - along + side for along in ticks.values() for side in (-1, 0)
    )
    for km, along in ticks.items():
        width = 12 * len(str(km)) - 2
        left = MAP_LEFT + along - width // 2
        assert page.text(left, MAP_BOTTOM + 12, right=left + width) == str(km)
        assert page.text(MAP_LEFT - 12 - width, MAP_BOTTOM - along - 7, right=MAP_LEFT - 12) == str(km)

    # Nothing covers a reading but a small cross, and two thin rings that are half gaps.
    covered = {0: 0, 50: 0, 100: 0}
    for row, column, east, north in map_pixels(120):
        if page.says(row, column) == "radar and rings":
            distance = math.hypot(east, north)
            ring = round(distance / 50) * 50
            assert abs(distance - ring) < (0.2 if ring else 2.8), (east, north)
            covered[ring] += 1
    assert covered[0] == 52
    for ring in [50, 100]:
        assert 0.45 < covered[ring] / (math.tau * ring / 0.4) < 0.55, covered


check_titles_and_captions()
check_hour_by_eye()
check_axes_and_rings()
