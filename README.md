# backtrack

Prints the angles for a single-axis solar tracker through the day. It backtracks so that rows on
sloped ground don't shade their neighbours, keeps within the drive's stops, and stows at night.

    stet build -o tmp/backtrack
    tmp/backtrack --latitude 39.74 --longitude -105.18 --zone America/Denver \
      --azimuth 180 --slope-along 2 --slope-across 5 --spacing 5.5 --width 2.2 \
      --min-angle -60 --max-angle 60 --from 2027-06-21 --to 2027-06-21 --step 3h

```text
time                       sun_azimuth  sun_elevation   angle  mark          drive
2027-06-21T00:00:00-06:00      344.169        -25.166    0.00  stowed        free
2027-06-21T03:00:00-06:00       28.855        -21.132    0.00  stowed        free
2027-06-21T06:00:00-06:00       62.303          3.882   -0.84  backtracking  free
2027-06-21T09:00:00-06:00       88.697         36.911  -53.13  tracking      free
2027-06-21T12:00:00-06:00      136.321         69.021  -14.70  tracking      free
2027-06-21T15:00:00-06:00      245.455         60.375   27.17  tracking      free
2027-06-21T18:00:00-06:00      279.484         26.431   60.00  tracking      pinned
2027-06-21T21:00:00-06:00      306.567         -5.249    0.00  stowed        free
```

`drive` is `pinned` when the angle is on a stop, and `shading` when it's on a stop and the shadow
reaches the next row. It exits with 2 for a wrong option or survey, and with 101 as soon as the
table can't be written. If a reader such as `head` closes the pipe, it exits quietly with 141.

## Rolling ground
If the ground isn't one plane, give a survey of the axles in place of `--spacing` and
`--slope-across`, and each drive gets its own angle. With this in rows.csv:

```text
drive,position,height
A1,0,101.20
A2,5.5,101.05
A3,11,100.60
B,16.8,100.55
B,22,100.90
```

    tmp/backtrack --latitude 39.74 --longitude -105.18 --zone America/Denver \
      --azimuth 180 --slope-along 2 --survey rows.csv --width 2.2 \
      --min-angle -60 --max-angle 60 --from 2027-03-20 --to 2027-03-20 --step 3h

```text
time                       sun_azimuth  sun_elevation  mark              A1      A2      A3       B
2027-03-20T00:00:00-06:00      334.213        -47.536  stowed          0.00    0.00    0.00    0.00
2027-03-20T03:00:00-06:00       39.792        -42.962  stowed          0.00    0.00    0.00    0.00
2027-03-20T06:00:00-06:00       79.006        -13.132  stowed          0.00    0.00    0.00    0.00
2027-03-20T09:00:00-06:00      108.805         21.103  backtracking  -41.93  -28.36  -28.36  -60.00
2027-03-20T12:00:00-06:00      154.401         47.299  tracking      -21.19  -21.19  -21.19  -21.19
2027-03-20T15:00:00-06:00      219.716         42.803  tracking       33.86   33.86   33.86   33.86
2027-03-20T18:00:00-06:00      258.970         13.118  backtracking   27.50   27.50   26.60   10.23
2027-03-20T21:00:00-06:00      288.847        -21.078  stowed          0.00    0.00    0.00    0.00
```

The drives are in the order that the file first names them, and the mark is `backtracking` if any of
them is. Add `--drive B` to get the six columns of the first table, for that drive alone.

Measure all the rows on one line, square to them on the map, and list them in any order. `position`
is the axle's level distance to the right and `height` is vertical, both in the unit of `--width`.
`drive` names the row's motor, in ASCII letters, digits, `-`, `_` and `.`, and case matters. Rows
that name the same drive turn together. CRLF, a byte-order mark, blank lines and spaces around
fields are accepted, but there's no quoting. A line of only commas and spaces is blank.

If the last row has no line feed after it, the survey is still accepted, since some spreadsheets
leave that out. But its last number may have lost digits, so a warning goes to standard error before
the table, and the exit code is still 0:

    backtrack: line 6 of the survey has no line break, so the file may be cut short

There's no warning if the unfinished line is blank, or if the run is refused. **A file that's cut
just after a line break looks like a shorter survey,** and gets no warning.

A gap lies between two rows that are neighbours by position. Its slope is
`atan((left height − right height) ÷ spacing × cos(slope along))`, to the nearest hundredth of a
degree, and shade is judged on that slope. A drive backs away until its angle suits every gap beside
its rows, as if the row across each gap stood at that angle too. A survey is refused if it has fewer
than two rows, or a gap that's no wider than a panel, or whose slope is outside the stops.

**Only neighbours count.** Shade from farther rows, or from hills, isn't modelled.

## Sparing the motors
With `--deadband DEGREES`, a drive makes fewer, larger moves, at the cost of a little light. Its
*usual angle* is the one that it gets without the option.

- It keeps its angle from the line before while its usual angle is less than the deadband away.
  Otherwise it goes to its usual angle, so a difference of exactly the deadband moves it.
  A drive that's already at its usual angle stays there.
- **It never waits where it would shade a neighbour,** even on a stop. If that's its only reason to
  move, it goes to its usual angle and *carries on* in the same direction, until it's the deadband
  less 0.01° past it. That leaves it room to wait while the shadows grow.
  - It ends sooner at a stop, or where it lies parallel to the ground. With a survey, that's the
    first slope of any of its gaps that it meets, counting from its usual angle. If its usual angle
    is on such a slope or that stop, it goes no further.
  - If it would shade at the angle where it ends, it takes its usual angle instead.
- It takes its usual angle on the first line and on every stowed line. Otherwise the waiting lasts
  over midnight, and starts from the stowed angle at sunrise.
- The marks don't change. `drive` is for the angle that's printed, so a drive that waits just short
  of a stop is `free`.
- With a survey, each drive waits or moves by itself, and `--drive` gives its column's angles.

At 1-minute steps, the first site above starts its motor about 670 times on an average day. That
falls to about 200 with `--deadband 1`, 110 with 2 and 50 with 5.

## Options
Give either `--survey`, or both `--spacing` and `--slope-across`. All the others but `--drive` and
`--deadband` are required. Angles are in degrees, and right and left are as you look along a row
toward `--azimuth`. So with `--azimuth 180`, a positive angle faces the panels west, and positive
slopes fall to the south and the west. These are pvlib's signs.

| Option | Meaning |
|-|-|
| `--latitude`, `--longitude` | North and east are positive. |
| `--zone` | A name such as `America/Denver`, or a fixed offset such as `-07:00`. |
| `--azimuth` | Where the rows point, clockwise from true north. |
| `--slope-along` | How steeply the axles fall toward the azimuth. |
| `--slope-across` | How steeply the ground falls to the right, to two decimal places. It's the angle at which a panel lies parallel to the ground. If you surveyed a slope `s` in a vertical plane, give `atan(tan(s) × cos(slope along))`. |
| `--spacing`, `--width` | The level distance from axle to axle, and the panel's width across the row, in any one unit. The width has to be the smaller. |
| `--survey` | A file with each row's drive, position and height, as above. |
| `--drive` | With `--survey`, the one drive to print the table for. |
| `--min-angle`, `--max-angle` | The stops, from -90 to 90, to two decimal places. Level is 0. |
| `--from`, `--to` | The first and last local days, both included, in the years 0001 to 9998. |
| `--step` | Whole seconds of elapsed time, such as `30s`, `5m` or `1h`. |
| `--deadband` | How far a drive's usual angle has to be before it moves, as above. From 0 to 90, to two decimal places, and 0 if it's left out. |

The sun's position allows for refraction in ordinary air. It's good to about 0.01° in this century
and the last, and gets worse far from them. The angles leave no margin for that, or for errors in
the survey or the drive. Adding a little to `--width` gives some, but **that margin vanishes as the
sun grazes the slope.** On the first site above, say that the next row is 2 cm lower than the
options put it. At 06:15 on 2027-06-21 it's 18% shaded, and still 11% with `--width 2.4`. At 06:10
it's 97% with either. Under such a sun, even the rounding of a gap's slope can shade a row.

## What's proved
*True tracking* is facing the sun as squarely as the axle allows, whatever the stops. A row *shades*
if the sun is up and its shadow reaches the next row, and otherwise it's *clear*. The proofs judge
both by the formulas in src/optics.stet, with the sun where the line says it is.

**An angle is only proved clear at the moment of its line.** A drive that holds it until the next
line can shade in between, as it does while it backtracks in the evening. A shorter `--step` makes
that shade smaller.

Of each command on even ground, without a deadband:
- The angle is always within the stops.
- If the stops let a row lie parallel to the ground, it never shades. Otherwise it only shades on
  the stop that's nearest to parallel. The `drive` column says `shading` just when it does.
- A step is stowed just when the sun's elevation is below 0. Otherwise it's backtracking just when
  true tracking would shade.
- A stowed row is as near to level as the stops allow.
- By day, a row's *goal* is true tracking, to the nearest hundredth of a degree. If that's out of
  reach, it's the stop that's nearer the sun. The row is at its goal whenever that's clear.
  Otherwise it backs away toward lying parallel to the ground, and never past that.
- A row that backs away until it's clear goes no further than it has to. The angle that's a
  hundredth of a degree nearer its goal would shade, and so would any other that's as well lit.

Of each drive in a survey that's accepted, without a deadband:
- Every row that was read has its drive, and a drive's gaps are just those beside its rows, from
  left to right. Working out each gap's spacing and slope is only tested.
- The angle is always within the stops, and it shades in none of those gaps. That holds even when
  the table gives two neighbours different angles.
- It's stowed as on even ground. Otherwise it's backtracking just when true tracking would shade in
  one of its gaps.
- It's at its goal, as above, whenever that's clear in all its gaps. Otherwise it has backed away
  toward the slope of one of them, where it would shade if it were a hundredth of a degree nearer
  the goal. For this, each gap is judged as if both its rows were at this drive's angle.
- If its gaps all have the same spacing and slope, its command is the one for that even ground.

With any deadband, on even ground or in a survey:
- A drive is at its usual angle, or less than the deadband from it, and within the stops. With a
  deadband of 0, its angle, mark and `drive` column are the usual ones.
- By day, it keeps its angle from the line before if that's its usual angle, or is less than the
  deadband from it and shades in none of its gaps. If it's that near but would shade, it carries on
  to the end that "Sparing the motors" gives, so long as that's clear. Otherwise, and on the first
  line, it takes its usual angle.
- By day, no move is smaller than the deadband, unless it ends at a stop or on the slope of one of
  its gaps, or the drive would shade at an angle that's less than the deadband further on.
- Its mark is the usual one, and its `drive` column is for the angle that's printed.
- On even ground, a row only shades at its usual angle, on a stop. In a survey none does,
  whichever of two neighbours waits or carries on.
- If a drive's gaps are all alike, it waits and moves as it would on that even ground.

Of the table:
- Unless an option, the zone or the survey is refused, it's printed once, for the site, zone, rows,
  stops, deadband, drive, dates and step that were read, and nothing else goes to standard output.
- Before it, one line is logged if the survey has anything but commas and spaces after its last line
  feed, and none is if it doesn't. That warning's words and line number are only tested.
- The first step is the moment that the local clocks first reach `--from`. The rest follow one
  `--step` apart, for as long as the clocks have never passed `--to`.
- After the heading, one line is printed for each step, in order, and each step is at least a
  second later than the one before. It only stops short if output is lost, and then exits with 101,
  unless a closed pipe has already ended it with 141.
- After its time, a line has the sun's azimuth and elevation as worked out for that step, and then
  the angle, mark and `drive` column for that sun. For a whole survey, it has the sun, one mark for
  all the drives, and each drive's angle. No line break splits these columns.
- Each drive's command follows on from its own angle on the line before.

## What's only tested
- That the formulas in src/optics.stet describe real shadows. The prover doesn't know what a cosine
  is, so the code is compared with rays traced in three dimensions. A shadow that ends within a
  millionth of a panel's width from the next row's edge is a tie there, and may go either way.
- That an angle nearer the sun catches more light. The proof counts light on either side of a
  panel, so tests also search the drive's travel for a clear angle that's nearer the sun.
- The sun's position, against published examples, Bennett's formula for refraction, and the
  Astronomical Almanac's formulas from 1950 to 2050.
- Turning the command line's text into options and a zone, and refusing wrong ones.
- Reading a survey's text, working out a gap's spacing and slope, which surveys are refused, and
  that the drives are in the file's order. Generated surveys are also cut at random bytes, and each
  is refused, gets the warning, or gives the table of its whole lines.
- The heading, including that each drive's name is above its own angles, and the columns' widths.
- The text of a line's time. Times are read back at every clock change in every zone up to 2040. The
  zones' rules come from the tz database, and are taken on trust.
- How often the motor starts. For the first site above, that's 51 times on 2027-06-21 with
  `--deadband 5`, and over a year, less than a fifth as often with `--deadband 2` as without.
- That a year of 5-minute steps for 200 drives of two rows each takes under a minute, with a
  deadband or without. It takes some seconds, and the time grows with the number of rows.
- That it stops promptly on a full disk, and its exit codes for a refusal and a closed pipe.
- The whole program at once. Generated tables, in any zone and at any fixed offset, are read back,
  and each line is checked against the rules above. So are the tables for generated surveys, and
  those with a deadband.
- That the program ends and doesn't panic. The proofs are about the calls that return.

## What's checked as it runs
The options' ranges, that the sun's angles are finite numbers, and that each of a drive's gaps is
wider than a panel and has a slope within the stops.
