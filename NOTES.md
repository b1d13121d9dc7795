# Notes

## Open questions about the spec
- **Is the shadow behind heavy rain "blocked"?** Taken as no. Only hills block. A beam that rain has
  worn out shows "no echo", as on a real radar, and the answer marks the place as weakened.
- **How much of the beam has to be hidden?** More than half. Where a hill hides less, an echo is
  still shown, but silence is shown as missing data, since the radar can't vouch for it.
- **What is a reading's "true speed along the beam"?** The wind toward or away from the radar,
  averaged over the rain that sends the echo back, at the beam's height. It isn't the wind at the
  ground. The answer shows both.
- **How wrong is "misleading"?** 5 dB of rain, which is one legend color, or 5 m/s of wind, against
  the truth at the ground.
- **Is there any sound?** The spec names WAV as the format for sound, but describes none, so none is
  made.

## Rules that must always hold
1. A blocked or out-of-range area is shown as missing data, never as calm weather.
2. Every pixel of a display is exactly one of the colors in its legend, and no two entries share one.
3. The answer marks a wind reading as wrapped only when its true speed along the beam exceeds the
   limit, and it marks every such reading.
4. The answer marks every misleading area: where it leaves a place unmarked, I can trust the display.
5. The same scene and hour always give the same pictures, so I can make a lost answer again.
