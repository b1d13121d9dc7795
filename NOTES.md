# Notes

## Open questions about the spec
None.

## Rules that must always hold
1. A blocked or out-of-range area is shown as missing data, never as calm weather. That holds under a
   pin or the coast, and in the key too.
2. Every pixel of a display is exactly one of the colors in its legend, and no two entries share one.
3. The answer marks a wind reading as wrapped only when its true speed along the beam exceeds the
   limit, and it marks every such reading.
4. The answer marks every misleading area: where it leaves a place unmarked, I can trust the display.
5. The same scene and hour always give the same pictures, so I can make a lost answer again.
6. Where the answer says that a wind reading can be trusted, the wind at the ground is at most twice
   the reading, or less than 5 m/s above it.
7. Every letter and number on a picture is drawn as itself.
8. The key agrees with the pictures: each reading and truth fits its pixel's color, and each mark is
   the answer's.
9. Each pin is whole, and overlaps no other pin or lettering. On a map with pins, nothing covers a
   place's pixel or the eight around it.
10. A run that fails prints no key. A run with no places prints nothing, and its pictures have no
    trace of pins, even in a legend.
11. The coast is drawn where the scene puts it, to within two pixels, unless a pin is there. It's cut
    off at the edge of the square map, and the two maps of marks don't have it.
12. A coast changes no reading, mark or pick. Without one, the pictures and the key have no trace of
    it, even in a legend.
13. Every legend fits its page.
14. A hill that the radar doesn't stand on never makes an echo stronger, and never turns one into
    "no echo".
15. Where a reading is off and isn't wrapped, its mark names the cause that adds most to the error.
16. A disk that's full while the pictures are written or synced never leaves a folder with some old
    and some new.

## Other rules that a user would notice
- Only hills block. A beam that rain has worn out shows "no echo", as on a real radar, and the answer
  marks the place as weakened.
- A beam is blocked when more than half of it is hidden. One that's up to half hidden shows its
  reading, even a calm one. If it has no echo, it's blocked just where it would have one with none of
  it hidden. Elsewhere it shows "no echo", and is marked by the usual rules.
- Rain weakens only the part of the beam that passes through it, both up and across. Each part counts
  toward the rain reading and the true speed by the echo that comes back from it.
- A reading's "true speed along the beam" is the wind toward or away from the radar, at the beam's
  height. It isn't the wind at the ground. The answer shows both.
- A display misleads once it's off by 5 dB of rain, which is one legend color, or by 5 m/s of wind,
  against the truth at the ground.
- A wind reading also misleads, as a crosswind, where its size is both less than half of the whole
  ground wind and at least 5 m/s short of it. Exactly half isn't marked, and exactly 5 short is.
- A steep tilt has no mark of its own. A beam at 45 degrees reads 71% of a level wind even at the
  ground, and the answer calls that "beam too high".
- Rain and speeds, including the wind limit, are rounded to tenths before they're compared. A speed
  that equals the limit isn't wrapped.
- A caption rounds the hour and the beam's angles to two decimals.
- An echo under 10 dBZ is "no echo", and gives no wind. A reading of up to 2 m/s is "calm".
- A place gets one mark for rain and one for wind. Wrapping comes before any other fault of a wind
  reading, and a crosswind comes last.
- Rain and wind have the same four causes, added in this order: the beam's width, its height, the
  hills, and the loss in rain. A tie goes to the earlier one.
- The answer's maps of the true rain and the true ground wind aren't displays, so they show the
  weather behind hills and out of range too.
- The answer draws a hill at least three pixels wide, though the track, the rings and the coast may
  cover it.
- The track and the hills are what their map shows, so a place on a hill has the hill's color and not
  the beam height's.
- Range rings and the radar's cross may cover a reading, but never missing data or the mark of a
  misleading area, and they stop at a pin. They, the lettering and the page are all in the legend.
- A pin's letter is always to the right of its ring. At the map's edge, a pin runs into the margin.
  There it may cover part of an axis's tick, but never the tick's outer end or its number.
- A pin has the colors of the lettering and the page. Each of its pixels that lies over missing data
  has one of two grays instead. A map that can show missing data lists those whenever it has pins.
- The coast is a solid line, over the rings, the radar's cross and the track. One that runs along the
  middle of a row or column of pixels also takes the next one to the north or east.
- A pin may hide a stretch of the coast, or all of a tiny island. The key still gives the distance.
- Over missing data the coast is a tinted gray, so that it hides none.
- A map that can show missing data lists "missing data, coast" whenever the scene has a coast, even
  one that's off the map. A legend's rows move closer together only if it wouldn't fit otherwise.
- A coast whose points are all the same is a dot. A place inside an island is measured to its shore.
- Even the longest coast adds less than a second to a run.
- A place on the map's west or south edge is on the map, and one on its east or north edge isn't.
  A place within a hundredth of a micrometer of a line between pixels is on that line.
- A refusal names every place that's off the map, and every pair that's too close.
- To `--quiz`, "beam too high" for rain and for wind are different marks, and so is "beam too wide".
  It doesn't pick for wind that's "partly blocked" or "weakened by rain". A place has the marks of its
  own pixel. A pick's five by five pixels are all on the map.
- If the key can't be printed, the run fails, though its pictures stay saved.
- A sweep is 720 rays of 400 gates, on a map of 600 pixels. Range is measured along the ground.
- A pixel shows its nearest ray and gate, so rain that's thinner than those can be missed. The answer
  marks that as "beam too wide".
- A hill hides a part of a ray if it hides that part anywhere in the ray's half degree. So even the
  thinnest hill casts a shadow, and a shadow can be up to half a degree too wide on each side.
- Speed along the beam follows the tilt of the beam's middle. Only the part of the beam that clears
  the hills counts toward it.
- Above 4.8 km the rain is ice, which gives an echo but doesn't weaken the beam.
- Hills don't change the weather or send back echoes. The sea blocks nothing: a part of the beam that
  dips to it skims along it.
- The storm moves in straight lines between its track's points, and keeps its shape. At a point's
  own hour, it's already on the next leg.
- A track may be a ten-millionth of a km an hour over its limit, so that rounding never refuses 200
  between hours that are given to hundredths.
- An unknown name in a scene is refused.
- A run replaces the pictures of the same format in its folder, but never the scene file. Runs into
  one folder take turns to save.
- If the folder can't be synced after the three renames, the run fails, though all three pictures are
  new.
- A later version needn't make the same pictures. So make a lost answer with the version that made
  its displays, or make all three again.
- No sound is made. The spec names WAV as the format for sound, but describes none.
