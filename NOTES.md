# Notes

## Rules that must always hold
1. No drive is ever told to go past a stop.
2. No row shades its neighbour, unless the drive is pinned against a stop. With a survey none ever
   does, even when the two stand at different angles. A deadband never adds shade: a drive never
   waits where it would shade, not even on a stop.
3. No light is thrown away, except by waiting or carrying on within the deadband. At their usual
   angle, panels face the sun when they can, and backtrack only as far as needed. With a survey,
   that angle isn't a hundredth of a degree further back than the drive's gaps need. Each gap is
   judged with both rows at the drive's angle, so it doesn't borrow room that a neighbour leaves.
4. Each step from the start to the end has exactly one line, and each line is later than the last.
5. A line says stowed just when the sun is below the horizon. Otherwise it says backtracking just
   when true tracking would have shaded the neighbour. With a survey, that's in any gap of the
   drives that the line is for.
6. The sun is where the table says it is.
7. If all of a survey's gaps have the same spacing and slope, each drive gets the table that
   `--spacing` and `--slope-across` would give.
8. A drive is always at its usual angle, or less than the deadband from it. Its usual angle is the
   one that it gets without `--deadband`, so a deadband of 0 changes nothing.

## Other rules
- A drive that carries on past its usual angle is only judged for shade where it ends, and not on
  the way. If it would shade there, it takes its usual angle, and tries none in between.
- The rules below on where a row turns to are about its usual angle.
- The slope across is measured square to the axle, as pvlib's `cross_axis_tilt` is, and to a
  hundredth of a degree. So a drive can be told to lie exactly parallel to the ground.
- True tracking means facing the sun as squarely as the axle allows, whatever the stops. So a step
  can be marked as backtracking while the drive is still on its stop.
- Both dates are whole local days, and the midnight after the last one isn't a step.
- A sun that's up but behind the slope is taken to light the rows. They aren't stowed, and keep
  their shadows off each other, so they turn out at sunrise and back as the sun clears the slope.
- If the sun is up, but behind the panels at every angle that the drive can reach, the row goes to
  the stop that's nearer the sun, and is marked as usual. It may swing from stop to stop in one
  step. If the two are equally near, it goes to the one on the sun's side of level.
- A stowed row is level, or on the stop nearest to level if the drive can't get there.
- A row only backtracks toward lying parallel to the ground. If a stop keeps it from getting clear,
  it stays on that stop and is flagged as shading. It doesn't swing past the sun to the far side.
- The sun is a point, a panel is a thin sheet that's centred on its axle, and the rows are endless.
  Without a survey they all turn together. A shadow that just touches the next row's edge doesn't
  shade it.
- A sun at an elevation of exactly 0.000 is up.
- A sun that's straight along the axles lights no panel and casts no shadow across the rows. The
  step is marked as tracking, and the panels lie as near parallel to the ground as they can. With a
  survey, a drive lies parallel to its leftmost gap.
- If the clocks skip the whole date range, as Samoa's did on 30 December 2011, the table has only
  its heading.
- A day starts when the clocks first reach it. If they then go back over midnight, the repeated
  part of the evening before is in the new day's table.
- An offset from UTC that has seconds, as some old ones do, is printed with them.
- If an option is given twice, its last value is used.
- A survey's positions and heights are subtracted as decimals. So rows at 100.1 and 102.3 are
  exactly 2.2 apart, and it doesn't matter where the survey's zero is.
- In a survey, a tab counts as a space, and a line of nothing but commas and spaces is blank. Blank
  lines may come before the heading too, and they count toward line numbers.
- A last row that ends in a CR with no LF after it gets the warning that the file may be cut short.
- The whole survey has to be sound, even if `--drive` asks for one drive. Only the first wrong line
  is reported, or if there's none, the leftmost wrong gap.
