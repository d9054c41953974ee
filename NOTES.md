# Notes

## Rules that must always hold
1. No drive is ever told to go past a stop.
2. No row shades its neighbour, unless it's on even ground and pinned against a stop at its usual
   angle, the one that it gets without `--deadband`. In a survey none ever does, even when the two
   stand at different angles.
3. No light is thrown away, except within the deadband. At its usual angle, a row faces the sun when
   it can, and otherwise isn't a hundredth of a degree further back than its gaps need, with both
   rows of each gap at that angle. A drive is always at its usual angle, or less than the deadband
   from it, so a deadband of 0 changes nothing.
4. Each step from the start to the end has exactly one line, and each line is later than the last.
5. A line says stowed just when the sun is below the horizon. Otherwise it says backtracking just
   when true tracking would have shaded a neighbour of a drive that the line is for.
6. The sun is where the table says it is.
7. If all of a survey's gaps have the same spacing and slope, each drive gets the table that
   `--spacing` and `--slope-across` would give.

## Other rules
- The sun is a point, a panel is a thin sheet that's centred on its axle, and the rows are endless.
  Without a survey they all turn together. A shadow that just touches the next row's edge doesn't
  shade it.
- A sun that's up but behind the slope is taken to light the rows. They keep their shadows off each
  other, so they turn out at sunrise and back as the sun clears the slope.
- If the sun is up, but behind the panels at every angle that the drive can reach, the usual angle
  may swing from stop to stop in one step. If the two stops are equally near the sun, the goal is
  the one on the sun's side of level.
- A sun that's straight along the axles lights no panel and casts no shadow across the rows. The
  step is marked as tracking, and the usual angle is as near parallel to the ground as the stops
  allow. In a survey, it's parallel to the drive's leftmost gap.
- A row that shades on a stop doesn't swing past the sun to the far side, even if it would be clear
  there.
- A drive that carries on is only judged for shade where it ends, and not on the way.
- If the clocks go back over midnight, the repeated part of the evening before is in the new day's
  table. If they skip the whole date range, as Samoa's did on 30 December 2011, the table has only
  its heading.
- An offset from UTC that has seconds, as some old ones do, is printed with them.
- If an option is given twice, its last value is used.
- A survey's positions and heights are subtracted as decimals. So rows at 100.1 and 102.3 are
  exactly 2.2 apart, and it doesn't matter where the survey's zero is.
- The whole survey has to be sound, even if `--drive` asks for one drive. Only the first wrong line
  is reported, or if there's none, the leftmost wrong gap.
