# Notes

## Open questions about the spec
- **How is the slope across the rows measured?** Here it's measured square to the axle, as pvlib's
  `cross_axis_tilt` is, and given to a hundredth of a degree. So the drive can always be told to
  lie exactly parallel to the ground, which is the only angle that's clear when the sun grazes
  the slope. A slope that's surveyed in a vertical plane differs if the rows slope too.
- **Is "true tracking" limited by the stops?** Here it isn't: it means facing the sun as squarely as
  the axle allows. So a step can be marked as backtracking while the drive is still on its stop.
- **Where does the date range end?** Here both dates are whole local days, and the midnight after
  the last one isn't a step. So the tables for two ranges in a row never share a line.
- **What if the sun is up, but behind the slope?** Here the hill is taken to end somewhere, so the
  light may still arrive. The panels aren't stowed, and keep their shadows off each other. So they
  turn away from the ground's angle at sunrise, and back to it as the sun clears the slope. They
  could lie parallel to the ground until then instead, which would move the drive less.
- **What if the sun is up, but behind the panels at every angle that the drive can reach?** That
  happens on rows that climb toward a low sun. Here the row goes to the stop that's nearer the sun,
  and is marked as usual. So it can swing from one stop to the other in a single step, with no
  direct light to gain. It could lie parallel to the ground instead.
- **Which angle is "stowed"?** Here it's level, or the stop nearest to level if the drive can't
  get there.
- **What if a stop keeps a row from getting clear?** Here it only backtracks toward lying parallel
  to the ground, so it stays on that stop and is flagged as shading. It doesn't swing past the sun
  to the far side, even where the shadow would clear there.

## Rules that must always hold
1. The drive is never told to go past a stop.
2. No row shades its neighbour, unless the drive is pinned against a stop.
3. No light is thrown away: panels face the sun when they can, and backtrack only as far as needed.
4. Each step from the start to the end has exactly one line, and each line is later than the last.
5. A line says stowed just when the sun is below the horizon. Otherwise it says backtracking just
   when true tracking would have shaded the neighbour.
6. The sun is where the table says it is.

## Other rules
- The sun is a point, a panel is a thin sheet that's centred on its axle, and the rows are endless
  and all turn together. A shadow that just touches the next row's edge doesn't shade it.
- A sun at an elevation of exactly 0.000 is up.
- A sun that's straight along the axles lights no panel and casts no shadow across the rows. The
  step is marked as tracking, and the panels lie as near parallel to the ground as they can.
- If the sun is behind the panels and the two stops are equally near it, the row goes to the one on
  the sun's side of level.
- If the clocks skip the whole date range, as Samoa's did on 30 December 2011, the table has only
  its heading.
- A day starts when the clocks first reach it. If they then go back over midnight, the repeated
  part of the evening before is in the new day's table.
- An offset from UTC that has seconds, as some old ones do, is printed with them.
- If an option is given twice, its last value is used.
