# Reviews

## 2027-01-07, after "Draw the coast"
One small bug, and four gaps for the owner to decide. None breaks a rule of SPEC.md.

### What was tried
- 200 random scenes with a coast, places and `--quiz`, with values often at the ends of their ranges.
  About 1,200 places' pixels, distances from the coast, marks and ground winds, and every third row
  of the coast and of the missing data, agreed with a separate calculation or with the answer.
  None crashed.
- Coasts of one point, of repeated points, with legs of 1e-170 km, and of 200 legs right across the
  map, which added up to 0.2 s. Places on the coast, at the radar and in the map's corners.
- 1,000 track points (2 s), 5,000 hills (4 s), and 30 bands under a 10 degree beam (10 s).
- Scenes that are empty, cut short, piped in, linked, named like a picture or have a name twice.
  A linked folder, links and a folder in a picture's place, eight runs into one folder at once, a
  full and a closed standard output, and odd hours. Nothing was lost or mixed.
- The SVG wind display in Chromium at three sizes, which showed only the file's own colors.

Not tried: a kill between the renames that end a run. The rain-loss constants weren't checked.

### Bugs
1. **A track at exactly 200 km an hour can be refused.** This is minor, as no real storm is so fast.
   - Input: examples/landfall.json, with this track:
     `[{"hour": 0.2, "east_km": 0, "north_km": 0}, {"hour": 0.3, "east_km": 20, "north_km": 0}]`.
   - Right answer: the pictures. README.md allows "up to 200 km an hour", and the same leg from hour
     0 to 0.1 is accepted.
   - It exits with 1, and says "the storm can't move faster than 200 km an hour". So does 1.1 to 1.2.

### For the owner to decide
README.md or NOTES.md names each of these, so they look deliberate.

1. **A hill's effect on the wind is called "beam too high".** Should wind have a "partly blocked" mark?

       {"storm": {"eye": {"radius_km": 2, "wall_width_km": 4, "wall_dbz": 50}, "hemisphere": "south",
                  "winds": {"max_mps": 75}, "track": [{"hour": 0, "east_km": 0, "north_km": 30}]},
        "radar": {"beam_width_deg": 4, "range_km": 60, "wavelength": "s"},
        "hills": [{"east_km": 1, "north_km": 10, "height_m": 2000, "radius_km": 1}],
        "places": [{"east_km": 0.1, "north_km": 27.7}]}

   The key says "beam 0.3 km up" and "wind 16.2 away, ground 6.6 away of 43.2: beam too high". Without
   the hill it reads 1.7 away, so the hill is the cause, and a student who says so is marked wrong.
   README.md admits that this mark "takes the blame for all but the beam's width", but NOTES.md says
   that a mark "names the cause that adds most to the error". In twelve like scenes, at most 205
   pixels had the mark, and `--quiz` picked none of them.
2. **A beam that rain has worn out is called "blocked by a hill" if a hill so much as grazes it.**
   Should the answer blame the rain there? Take examples/landfall.json, with the radar
   `{"wavelength": "x", "range_km": 300}`, no hills, and a place at 120 east, -88 north. The key says
   "rain no echo, ground 43.6: weakened by rain". Add a 45 m hill of radius 3 km at 8 east, -6 north,
   and it says "rain missing data, ground 43.6: blocked by a hill". Yet an S band radar behind that
   hill reads 42.0, "can be trusted".
3. **A quiz's own pick can erase an island** (open question 1 in NOTES.md). Give examples/landfall.json
   the coast (75, -17), (83, -17), (83, -9), (75, -9), (75, -17), which is 8 km square. It has 64
   pixels on each map. With `--quiz` it has none on any, as it's under A's letter, though the key says
   that A is "5.7 km from the coast". The ticket says that the coast must be drawn where the scene
   puts it, and the instructor didn't choose this place and gets no warning.
4. **A folder can hold an answer for another scene.** Run examples/landfall.json into a folder, and
   then examples/pinhole.json with `--format ppm`. The old answer.svg stays beside the new rain.ppm,
   with no warning.

## 2027-01-07, a second look
Two bugs, and three gaps for the owner to decide. The review above wasn't repeated.

### What was tried
- The same scene with and without a hill, and behind heavy rain in each band, with beams of 1 to 10
  degrees. Beams that pass over the top of the rain, a tilt of 45 degrees, and hills beside the radar.
- 40 random scenes with `--quiz`, each run again with its origin moved 6,700 km, its hills and bands
  reversed or given twice, a flat and a far hill added, and a track point added on its line. The
  displays and keys were the same, byte for byte. Moving the origin changed up to ten pixels of the
  answer's track in three scenes, which is harmless.
- A kill at each of the three renames, Ctrl-C, a file size limit, and errors from a rename, a sync or
  the lock. No picture was cut short, no key was printed, and the next run mended the folder and
  removed the hidden files. A kill leaves the mix that NOTES.md describes.
- The `stet release` program, which gave the same quiz and pictures as `stet build`'s for one example.
- Options in other orders and forms, odd folder names, and scenes with a byte order mark, CRLF, UTF-16,
  nulls, wrong types or a second document. Each worked, or was refused with a reason.

The rain-loss constants are as I recall Doviak and Zrnic's, but I had no copy to check them against.

### Bugs
1. **Rain in one part of the beam wipes out the echo from the rest, so adding a hill brings it back.**
   - Input, with the default beam and tilt:

         {"storm": {"eye": {"radius_km": 15, "wall_width_km": 15, "wall_dbz": 50},
                    "winds": {"max_mps": 60}, "track": [{"hour": 0, "east_km": 0, "north_km": 230}]},
          "radar": {"wavelength": "x", "range_km": 300},
          "places": [{"east_km": 0, "north_km": 252}]}

     Then add `"hills": [{"east_km": 0, "north_km": 10, "height_m": 110, "radius_km": 5}]`.
   - Right answer: an echo and a wind reading in both runs, and no less echo without the hill. A hill
     can only take echo away, since NOTES.md says that hills don't change the weather or send back
     echoes. The top of this beam crosses the near eyewall above 4.8 km, where NOTES.md says that ice
     doesn't weaken it. SPEC.md asks for the same illusions as a real radar's.
   - With no hill, the key says "rain no echo, ground 51.6: weakened by rain" and "wind no echo". With
     the hill, it says "rain 21.5" and "wind 12.1 toward".
   - The default C band has it too. With that band, a `wall_dbz` of 55, the storm at 220 north and the
     default range, the hill gives 1,136 pixels of the rain display a heavier color.
   - It also happens from side to side. Here the eyewall only grazes the beam's edge, and the key says
     "rain no echo". With a 9,000 m hill of radius 6.5 km at 0 east, 40 north, it says "rain 18.5".

         {"storm": {"eye": {"radius_km": 3, "wall_width_km": 2, "wall_dbz": 60},
                    "shield": {"radius_km": 1000, "dbz": 25}, "winds": {"max_mps": 50},
                    "track": [{"hour": 0, "east_km": 0, "north_km": 40}]},
          "radar": {"wavelength": "x", "range_km": 100, "beam_width_deg": 10},
          "places": [{"east_km": 11, "north_km": 60}]}

2. **A disk that only says it's full when a file is synced leaves new displays with the old answer.**
   A network folder can do that. This is minor, as the run does fail. I saw it by injecting the error,
   and not on a real disk.
   - Input, where the fourth sync is answer.svg's:

         tmp/main examples/landfall.json -o d
         strace -f -o /dev/null -e inject=fsync:error=ENOSPC:when=4+ tmp/main examples/pinhole.json -o d

   - Right answer: exit 3, with the three old pictures. README.md says that a full disk doesn't mix a
     folder's pictures, and NOTES.md only allows a mix after a kill.
   - It exits with 3 and says `"d/answer.svg": the disk is full`, but rain.svg and wind.svg are the new
     scene's, and answer.svg is the old one's. With `when=3+`, only rain.svg is new.

### For the owner to decide
1. **Rain shows well above `top_km`.** README.md calls it "how high the heaviest rain reaches", but it's
   the height where the echo is 35 dB weaker, and a test expects that. Should the rain end there, or
   should README.md say so? An instructor who aims a beam over the storm still gets an echo. With the
   default top of 14 km, this gives "beam 17.4 km up" and "rain 12.4". It's marked "beam too high".

       {"storm": {"eye": {"radius_km": 20, "wall_width_km": 20, "wall_dbz": 60},
                  "winds": {"max_mps": 60}, "track": [{"hour": 0, "east_km": 0, "north_km": 130}]},
        "radar": {"wavelength": "s", "beam_width_deg": 0.1, "elevation_deg": 9.5},
        "places": [{"east_km": 0, "north_km": 100}]}

2. **The answer can blame a hill that its map doesn't show.** Give examples/landfall.json just one
   hill, 300 m high and 0.5 km in radius, at 1 east, 0 north. Then 39,156 pixels are "blocked by a
   hill", and the map of hills has none, as it's all under the radar's cross. NOTES.md lets the track,
   the rings and the coast cover a hill. Should a hill be drawn over those and the cross?
3. **A quiz can say that "no echo" over real rain "can be trusted".** Run examples/pinhole.json with
   `--quiz`. B is "rain no echo, ground 13.9: can be trusted", though the map of true rain has rain
   there. README.md allows that under 15 dBZ, but a student who says that the display misses the rain
   is marked wrong. Should rain that vanishes always be marked?
