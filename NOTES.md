# Notes

## Open questions about the spec
None.

## Rules that must always hold
1. A blocked or out-of-range area is shown as missing data, never as calm weather. That holds under a
   pin or the coast, and in the key too.
2. Every pixel of a display is exactly one of the colors in its legend, and no two entries share one.
   Every legend fits its page, and lists the colors for pins or a coast only if the run has them.
3. The answer marks a wind reading as wrapped only when its true speed along the beam exceeds the
   limit, and it marks every such reading.
4. The answer marks every misleading area, so a display can be trusted wherever it's unmarked. There
   the wind at the ground is at most twice the reading, or less than 5 m/s above it.
5. Where a reading is off and isn't wrapped, its mark names the cause that adds most to the error.
6. A hill that the radar doesn't stand on never makes an echo stronger, and never turns one into
   "no echo".
7. The same scene and hour always give the same pictures, so a lost answer can be made again.
8. Every letter and number on a picture is drawn as itself.
9. The key agrees with the pictures: each reading and truth fits its pixel's color, and each mark is
   the answer's. A run that fails, or has no places, prints no key.
10. Each pin is whole, and overlaps no other pin or lettering. On a map with pins, nothing covers a
    place's pixel or the eight around it.
11. On a map with a coast, it's drawn where the scene puts it, to within two pixels, unless a pin is
    there. It changes no reading, mark or pick.
12. A disk that's full while the pictures are written or synced never leaves a folder with some old
    and some new.

## Other rules that a user would notice
The scene:
- An unknown name is refused.
- The storm moves in straight lines between its track's points, and keeps its shape. At a point's
  own hour, it's already on the next leg.
- A track may be a ten-millionth of a km an hour over its limit, so that rounding never refuses 200
  between hours that are given to hundredths.
- A place on the map's west or south edge is on the map, and one on its east or north edge isn't.
  A place within a hundredth of a micrometer of a line between pixels is on that line.
- A refusal names every place that's off the map, and every pair that's too close.
- A coast whose points are all the same is a dot. A place inside an island is measured to its shore.

The beam:
- Rain weakens only the part of the beam that passes through it, both up and across. Above 4.8 km the
  rain is ice, which gives an echo but doesn't weaken the beam. A beam that rain has worn out shows
  "no echo", as on a real radar, and not missing data.
- A reading's "true speed along the beam" is the wind toward or away from the radar at the beam's
  height, along the tilt of the beam's middle. Each part of the beam that clears the hills counts
  toward it, and toward the rain reading, by the echo that comes back from that part.
- A hill hides a part of a ray if it hides that part anywhere in the ray's half degree. So even the
  thinnest hill casts a shadow, and a shadow can be up to half a degree too wide on each side.
- Hills don't change the weather or send back echoes. The sea blocks nothing: a part of the beam that
  dips to it skims along it.
- Range is measured along the ground.
- Rain that's thinner than a ray or a gate can be missed. The answer marks that as "beam too wide".
- Rain and speeds, including the wind limit, are rounded to tenths before they're compared.

The pictures:
- From the bottom up, a map's layers are its own colors, any hills, any track, the range rings and the
  radar's cross, the coast, and the pins. Each covers those below it, so a pin may hide all of a tiny
  island, whose distance the key still gives. But the rings and the cross never cover missing data or
  the mark of a misleading area.
- At the map's edge, a pin runs into the margin. There it may cover part of an axis's tick, but never
  the tick's outer end or its number.
- A pin has the colors of the lettering and the page, or two grays where it lies over missing data.
- A coast that runs along the middle of a row or column of pixels also takes the next one to the
  north or east.
- A map that can show missing data lists the grays of its pins and its coast even if no pixel needs
  them, as when the coast is off the map. A legend's rows move closer together only if it wouldn't fit
  otherwise.
- The answer's maps of the true rain and the true ground wind aren't displays, so they show the
  weather behind hills and out of range too.
- The answer draws a hill at least three pixels wide.
- A reading of up to 2 m/s has the color for calm.
- A caption rounds the hour and the beam's angles to two decimals.

A run:
- To `--quiz`, "beam too high" for rain and for wind are different marks, and so is "beam too wide".
  A place has the marks of its own pixel. A pick's five by five pixels are all on the map.
- A run replaces the pictures of the same format in its folder, but never the scene file. Runs into
  one folder take turns to save.
- If the folder can't be synced after the three renames, or the key can't be printed, the run fails,
  though all three pictures are new.
- Even the longest coast adds less than a second to a run.
- A later version needn't make the same pictures. So make a lost answer with the version that made
  its displays, or make all three again.
- No sound is made. The spec names WAV as the format for sound, but describes none.
