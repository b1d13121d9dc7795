# Reviews

## 2027-01-07, after "Draw the coast"
One small bug, and four gaps for the owner to decide. None breaks a rule of SPEC.md.

### What was tried
- 200 random scenes with a coast, places and `--quiz`, with values often at the ends of their ranges.
  About 1,200 places' pixels, distances from the coast, marks and ground winds, and every third row
  of the coast and of the missing data, agreed with a separate calculation or with the answer.
  None crashed.
- Coasts of one point, of repeated points, with legs of 1e-170 km, and of 200 legs right across the
  map, which added up to 0.2 s. Places on the coast, at the radar and in the map's corners.
- 1,000 track points (2 s), 5,000 hills (4 s), and 30 bands under a 10 degree beam (10 s).
- Scenes that are empty, cut short, piped in, linked, named like a picture or have a name twice.
  A linked folder, links and a folder in a picture's place, eight runs into one folder at once, a
  full and a closed standard output, and odd hours. Nothing was lost or mixed.
- The SVG wind display in Chromium at three sizes, which showed only the file's own colors.

Not tried: a kill between the renames that end a run. The rain-loss constants weren't checked.

### Bugs
1. **A track at exactly 200 km an hour can be refused.** This is minor, as no real storm is so fast.
   - Input: examples/landfall.json, with this track:
     `[{"hour": 0.2, "east_km": 0, "north_km": 0}, {"hour": 0.3, "east_km": 20, "north_km": 0}]`.
   - Right answer: the pictures. README.md allows "up to 200 km an hour", and the same leg from hour
     0 to 0.1 is accepted.
   - It exits with 1, and says "the storm can't move faster than 200 km an hour". So does 1.1 to 1.2.

### For the owner to decide
README.md or NOTES.md names each of these, so they look deliberate.

1. **A hill's effect on the wind is called "beam too high".** Should wind have a "partly blocked" mark?

       {"storm": {"eye": {"radius_km": 2, "wall_width_km": 4, "wall_dbz": 50}, "hemisphere": "south",
                  "winds": {"max_mps": 75}, "track": [{"hour": 0, "east_km": 0, "north_km": 30}]},
        "radar": {"beam_width_deg": 4, "range_km": 60, "wavelength": "s"},
        "hills": [{"east_km": 1, "north_km": 10, "height_m": 2000, "radius_km": 1}],
        "places": [{"east_km": 0.1, "north_km": 27.7}]}

   The key says "beam 0.3 km up" and "wind 16.2 away, ground 6.6 away of 43.2: beam too high". Without
   the hill it reads 1.7 away, so the hill is the cause, and a student who says so is marked wrong.
   README.md admits that this mark "takes the blame for all but the beam's width", but NOTES.md says
   that a mark "names the cause that adds most to the error". In twelve like scenes, at most 205
   pixels had the mark, and `--quiz` picked none of them.
2. **A beam that rain has worn out is called "blocked by a hill" if a hill so much as grazes it.**
   Should the answer blame the rain there? Take examples/landfall.json, with the radar
   `{"wavelength": "x", "range_km": 300}`, no hills, and a place at 120 east, -88 north. The key says
   "rain no echo, ground 43.6: weakened by rain". Add a 45 m hill of radius 3 km at 8 east, -6 north,
   and it says "rain missing data, ground 43.6: blocked by a hill". Yet an S band radar behind that
   hill reads 42.0, "can be trusted".
3. **A quiz's own pick can erase an island** (open question 1 in NOTES.md). Give examples/landfall.json
   the coast (75, -17), (83, -17), (83, -9), (75, -9), (75, -17), which is 8 km square. It has 64
   pixels on each map. With `--quiz` it has none on any, as it's under A's letter, though the key says
   that A is "5.7 km from the coast". The ticket says that the coast must be drawn where the scene
   puts it, and the instructor didn't choose this place and gets no warning.
4. **A folder can hold an answer for another scene.** Run examples/landfall.json into a folder, and
   then examples/pinhole.json with `--format ppm`. The old answer.svg stays beside the new rain.ppm,
   with no warning.
