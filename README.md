# backtrack

`backtrack` prints a table of the angles that a solar farm's single-axis trackers should turn to
through the day. It's for the engineer who commissions the farm, on ground that slopes or rolls.

A tracker is a long row of panels on an axle, and a motor, its *drive*, turns it between two
*stops*. Facing the sun as squarely as the axle allows, whatever the stops, is called *true
tracking*. When the sun is low, that can put one row's shadow on the next. So the row
*backtracks*: it turns away from the sun, toward lying parallel to the ground, until it's *clear*,
which means that its shadow no longer reaches its neighbour.

## Printing a table
Run these from the top of the project. They build the program, and print a midsummer day for a
hillside in Colorado.

```sh
stet build -o tmp/backtrack
tmp/backtrack --latitude 39.74 --longitude -105.18 --zone America/Denver \
  --azimuth 180 --slope-along 2 --slope-across 5 --spacing 5.5 --width 2.2 \
  --min-angle -60 --max-angle 60 --from 2027-06-21 --to 2027-06-21 --step 3h
```

```text
time                       sun_azimuth  sun_elevation   angle  mark          drive
2027-06-21T00:00:00-06:00      344.169        -25.166    0.00  stowed        free
2027-06-21T03:00:00-06:00       28.855        -21.132    0.00  stowed        free
2027-06-21T06:00:00-06:00       62.303          3.882   -0.84  backtracking  free
2027-06-21T09:00:00-06:00       88.697         36.911  -53.13  tracking      free
2027-06-21T12:00:00-06:00      136.321         69.021  -14.70  tracking      free
2027-06-21T15:00:00-06:00      245.455         60.375   27.17  tracking      free
2027-06-21T18:00:00-06:00      279.484         26.431   60.00  tracking      pinned
2027-06-21T21:00:00-06:00      306.567         -5.249    0.00  stowed        free
```

Each line has the local time, the sun's position, and the `angle` to give the drive, in degrees from
level. Its `mark` is one of these:
- `tracking` means that true tracking wouldn't shade the next row, so the row faces the sun as
  nearly as its stops allow.
- `backtracking` means that true tracking would shade the next row. A row can have this mark while
  it's still on a stop, since the mark takes no account of the stops.
- `stowed` means that the sun's elevation is below 0, so the row lies as near to level as its stops
  allow.

The `drive` column says `pinned` when the angle is on a stop, and `shading` when it's on a stop and
the shadow still reaches the next row. Otherwise it says `free`.

The program exits with 2 for a wrong option or survey, and with 101 as soon as the table can't be
written. If a reader such as `head` closes the pipe, it exits quietly with 141.

## The basic options
On even ground, all of these are required. Angles are in degrees, and right and left are as you look
along a row toward `--azimuth`. So with `--azimuth 180`, a positive angle faces the panels west, and
positive slopes fall to the south and the west. These are pvlib's signs.

| Option | Meaning |
|-|-|
| `--latitude`, `--longitude` | Where the site is. North and east are positive. |
| `--zone` | A name such as `America/Denver`, or a fixed offset such as `-07:00`. |
| `--azimuth` | Where the rows point, clockwise from true north. |
| `--slope-along` | How steeply the axles fall toward the azimuth. |
| `--slope-across` | How steeply the ground falls to the right, to two decimal places. It's the angle at which a panel lies parallel to the ground, as pvlib's `cross_axis_tilt` is. If you surveyed a slope `s` in a vertical plane, give `atan(tan(s) × cos(slope along))`. |
| `--spacing`, `--width` | The level distance from axle to axle, and the panel's width across the row, in any one unit. The width has to be the smaller. |
| `--min-angle`, `--max-angle` | The stops, from -90 to 90, to two decimal places. Level is 0. |
| `--from`, `--to` | The first and last local days, in the years 0001 to 9998. Both are included whole, but the midnight after the last one isn't. |
| `--step` | Whole seconds of elapsed time between lines, such as `30s`, `5m` or `1h`. |

## Rolling ground: `--survey` and `--drive`
If the ground isn't one plane, give a survey of the axles with `--survey FILE`, in place of
`--spacing` and `--slope-across`. Each drive then gets its own angle.

```sh
cat > tmp/rows.csv <<END
drive,position,height
A1,0,101.20
A2,5.5,101.05
A3,11,100.60
B,16.8,100.55
B,22,100.90
END
tmp/backtrack --latitude 39.74 --longitude -105.18 --zone America/Denver \
  --azimuth 180 --slope-along 2 --survey tmp/rows.csv --width 2.2 \
  --min-angle -60 --max-angle 60 --from 2027-03-20 --to 2027-03-20 --step 3h
```

```text
time                       sun_azimuth  sun_elevation  mark              A1      A2      A3       B
2027-03-20T00:00:00-06:00      334.213        -47.536  stowed          0.00    0.00    0.00    0.00
2027-03-20T03:00:00-06:00       39.792        -42.962  stowed          0.00    0.00    0.00    0.00
2027-03-20T06:00:00-06:00       79.006        -13.132  stowed          0.00    0.00    0.00    0.00
2027-03-20T09:00:00-06:00      108.805         21.103  backtracking  -41.93  -28.36  -28.36  -60.00
2027-03-20T12:00:00-06:00      154.401         47.299  tracking      -21.19  -21.19  -21.19  -21.19
2027-03-20T15:00:00-06:00      219.716         42.803  tracking       33.86   33.86   33.86   33.86
2027-03-20T18:00:00-06:00      258.970         13.118  backtracking   27.50   27.50   26.60   10.23
2027-03-20T21:00:00-06:00      288.847        -21.078  stowed          0.00    0.00    0.00    0.00
```

The drives are in the order that the file first names them, and the mark is `backtracking` if any of
them is. Add `--drive B` to get the six columns of the first table, for that drive alone.

Measure all the rows on one line, square to them on the map, and list them in any order. `position`
is the axle's level distance to the right and `height` is vertical, both in the unit of `--width`.
`drive` names the row's motor, in ASCII letters, digits, `-`, `_` and `.`, and case matters. Rows
that name the same drive turn together. CRLF, a byte-order mark, blank lines and spaces around
fields are accepted, but there's no quoting. A tab counts as a space, and a line of only commas and
spaces is blank. Blank lines may come before the heading too, and they count toward line numbers.

A *gap* lies between two rows that are neighbours by position. Its slope is
`atan((left height − right height) ÷ spacing × cos(slope along))`, to the nearest hundredth of a
degree, and shade is judged on that slope. A drive backs away until its angle suits every gap beside
its rows, as if the row across each gap stood at that angle too. A survey is refused if it has fewer
than two rows, or a gap that's no wider than a panel, or whose slope is outside the stops.

If the last row has no line feed after it, even if it ends in a CR, the survey is still accepted,
since some spreadsheets leave that out. But its last number may have lost digits, so a warning goes
to standard error before the table, and the exit code is still 0:

    backtrack: line 6 of the survey has no line break, so the file may be cut short

There's no warning if the unfinished line is blank, or if the run is refused. **A file that's cut
just after a line break looks like a shorter survey,** and gets no warning.

## Sparing the motors: `--deadband`
With `--deadband DEGREES`, a drive makes fewer, larger moves, at the cost of a little light. The
deadband is from 0 to 90, to two decimal places, and it's 0 if you leave it out. A drive's *usual
angle* is the one that it gets without a deadband.

- A drive *waits* at its angle from the line before while its usual angle is less than the deadband
  away. Otherwise it goes to its usual angle, so a difference of exactly the deadband moves it. A
  drive that's already at its usual angle stays there.
- **It never waits where it would shade a neighbour,** even on a stop. If that's its only reason to
  move, it goes to its usual angle and *carries on* in the same direction, until it's the deadband
  less 0.01° past it. That leaves it room to wait while the shadows grow.
  - It ends sooner at a stop, or where it lies parallel to the ground. With a survey, that's the
    first slope of any of its gaps that it meets, counting from its usual angle. If its usual angle
    is on such a slope or that stop, it goes no further.
  - If it would shade at the angle where it ends, it takes its usual angle instead.
- It takes its usual angle on the first line and on every stowed line. Otherwise the waiting lasts
  over midnight, and starts from the stowed angle at sunrise.
- The marks don't change. `drive` is for the angle that's printed, so a drive that waits just short
  of a stop is `free`.
- With a survey, each drive waits or moves by itself, and `--drive` gives its column's angles.

At 1-minute steps, the first site above starts its motor about 670 times on an average day. That
falls to about 200 with `--deadband 1`, 110 with 2 and 50 with 5.

## Where a real row can still be shaded
- **An angle is only clear at the moment of its line.** A drive that holds it until the next line
  can shade in between, as it does while it backtracks in the evening. A shorter `--step` makes that
  shade smaller.
- **Only neighbours count.** Shade from farther rows, or from hills, isn't modelled.
- **The angles leave no margin** for errors in the survey, the drive or the sun's position. That
  position allows for refraction in ordinary air. It's good to about 0.01° in this century and the
  last, and gets worse far from them.
- Adding a little to `--width` gives some margin, but **it vanishes as the sun grazes the slope.**
  On the first site above, say that the next row is 2 cm lower than the options put it. At 06:15 on
  2027-06-21 it's 18% shaded, and still 11% with `--width 2.4`. At 06:10 it's 97% with either. Under
  such a sun, even the rounding of a gap's slope can shade a row.

## What's proved
These promises are proved for even ground and for every survey that's accepted, with any deadband.

1. **No drive is told to go past a stop.**
2. **No row shades its neighbour, so long as its stops let it lie parallel to the ground.** In a
   survey they always do, and this holds even when two neighbours have different angles. On even
   ground where they don't, a row only shades at its usual angle, on the stop that's nearest to
   parallel. The `drive` column says `shading` just when it does.
3. **At its usual angle, a row backtracks no further than it has to,** to a hundredth of a degree.
   In a survey, that's judged as if the row across each gap stood at the same angle. With a
   deadband, a row is at its usual angle, or less than the deadband from it.
4. **Each mark is right.** A line is `stowed` just when the sun's elevation is below 0. Otherwise
   it's `backtracking` just when true tracking would shade beside a drive that the line is for. The
   `drive` column says `free` just when the printed angle is off the stops.
5. **Each step has exactly one line, at least a second later than the last.** The table only stops
   short if output is lost. The exit code is then 101, unless a closed pipe has already made it 141.

The proofs judge shade and true tracking by the formulas in src/optics.stet, at the moment of each
line, with the sun where that line says it is. That those formulas describe real shadows, and that
the sun is really there, are only tested. The proofs are also only about calls that return.

### The finer points
**The usual angle.** A stowed row is as near to level as the stops allow. By day, a row's *goal* is
true tracking, to the nearest hundredth of a degree, or the stop that's nearer the sun if that's out
of reach. It's at its goal whenever that's clear in all its gaps. Otherwise it backs away toward the
slope of one of them, and never past that. If it has got clear, it would shade in that gap if it
were a hundredth of a degree nearer its goal. On even ground, so would any other angle that's as
well lit as that one.

**The deadband.** A drive waits, moves and carries on as "Sparing the motors" says, starting from
its own angle on the line before, and a deadband of 0 changes nothing. By day, no move is smaller
than the deadband, unless it ends at a stop or on the slope of one of its gaps, or the drive would
shade at an angle that's less than the deadband further on.

**Surveys.** Every row that was read has its drive, and a drive's gaps are just those beside its
rows, from left to right. If they all have the same spacing and slope, its commands are those for
that even ground. One line is logged before the table if the survey has anything but commas and
spaces after its last line feed, and none is if it doesn't.

**The table.** Unless an option, the zone or the survey is refused, it's printed once, for the
options that were read, and nothing else goes to standard output. The first step is the moment that
the local clocks first reach `--from`. The rest follow one `--step` apart, for as long as the clocks
have never passed `--to`. After its time, each line has the sun that was worked out for that step,
and the commands for that sun, in the order shown above. No line break splits those columns.

## What's only tested
- That the formulas in src/optics.stet describe real shadows. The prover doesn't know what a cosine
  is, so the code is compared with rays traced in three dimensions. A shadow that ends within a
  millionth of a panel's width from the next row's edge is a tie there, and may go either way.
- That an angle nearer the sun catches more light. The proof counts light on either side of a
  panel, so tests also search the drive's travel for a clear angle that's nearer the sun.
- The sun's position, against published examples, Bennett's formula for refraction, and the
  Astronomical Almanac's formulas from 1950 to 2050.
- Turning the command line's text into options and a zone, and refusing wrong ones.
- Reading a survey's text, working out a gap's spacing and slope, which surveys are refused, and
  that the drives are in the file's order.
- The warning's words and line number. Generated surveys are cut at random bytes, and each is
  refused, gets the warning, or gives the table of its whole lines.
- The heading, including that each drive's name is above its own angles, and the columns' widths.
- The text of a line's time. Times are read back at every clock change in every zone up to 2040. The
  zones' rules come from the tz database, and are taken on trust.
- How often the motor starts. For the first site above, that's 51 times on 2027-06-21 with
  `--deadband 5`, and over a year, less than a fifth as often with `--deadband 2` as without.
- That a year of 5-minute steps for 200 drives of two rows each takes under a minute, with a
  deadband or without. It takes some seconds, and the time grows with the number of rows.
- That it stops promptly on a full disk, and its exit codes for a refusal and a closed pipe.
- The whole program at once. Generated tables, in any zone and at any fixed offset, are read back,
  and each line is checked against the promises above. So are the tables for generated surveys, and
  those with a deadband.
- That the program ends and doesn't panic.

A few things are checked each time that the program runs: the options' ranges, that the sun's angles
are finite numbers, and that each of a drive's gaps is wider than a panel and has a slope within the
stops.

## Working on it
`stet prove --thorough` checks the proofs, and `stet test --thorough --scripts` runs the tests.
NOTES.md has the rules that must always hold, and some smaller ones.

| In src/ | What's there |
|-|-|
| main, report, schedule, local_time | The options, the table, and its times |
| sun, rows | The sun's position, and the shadows that it casts |
| stops, commands, search | The stops, a line's command, and the search for a clear angle |
| even_ground, drive, deadband | The usual angle on even ground and in a survey, and then the deadband |
| survey_file, survey | Reading a survey, and working out its gaps |
| optics, goals | The terms that the claims use, which are kept apart from the code that they judge |
| ray_model, ray_checks, clock_model | The models that the tests compare with, which are kept apart too |
| end_to_end/ | The tests of the whole program's tables |
