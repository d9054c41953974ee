# backtrack

Prints the angles for a single-axis solar tracker through the day. It backtracks so that rows on
sloped ground don't shade their neighbours, keeps within the drive's stops, and stows at night.

    stet build -o tmp/backtrack
    tmp/backtrack --latitude 39.74 --longitude -105.18 --zone America/Denver \
      --azimuth 180 --slope-along 2 --slope-across 5 --spacing 5.5 --width 2.2 \
      --min-angle -60 --max-angle 60 --from 2027-06-21 --to 2027-06-21 --step 3h

```text
time                       sun_azimuth  sun_elevation   angle  mark          drive
2027-06-21T00:00:00-06:00      344.169        -25.166    0.00  stowed        free
2027-06-21T03:00:00-06:00       28.855        -21.132    0.00  stowed        free
2027-06-21T06:00:00-06:00       62.303          3.882   -0.84  backtracking  free
2027-06-21T09:00:00-06:00       88.697         36.911  -53.13  tracking      free
2027-06-21T12:00:00-06:00      136.321         69.021  -14.70  tracking      free
2027-06-21T15:00:00-06:00      245.455         60.375   27.17  tracking      free
2027-06-21T18:00:00-06:00      279.484         26.431   60.00  tracking      pinned
2027-06-21T21:00:00-06:00      306.567         -5.249    0.00  stowed        free
```

`drive` is `pinned` when the angle is on a stop, and `shading` when it's on a stop and the shadow
reaches the next row. It exits with 2 for a wrong option, and 101 if the table couldn't be written.

## Options
All of them are required. Angles are in degrees, and right and left are as you look along a row
toward `--azimuth`. So with `--azimuth 180`, a positive angle faces the panels west, and positive
slopes fall to the south and the west. These are pvlib's signs.

| Option | Meaning |
|-|-|
| `--latitude`, `--longitude` | North and east are positive. |
| `--zone` | A name such as `America/Denver`, or a fixed offset such as `-07:00`. |
| `--azimuth` | Where the rows point, clockwise from true north. |
| `--slope-along` | How steeply the axles fall toward the azimuth. |
| `--slope-across` | How steeply the ground falls to the right, to two decimal places. It's the angle at which a panel lies parallel to the ground. If you surveyed a slope `s` in a vertical plane, give `atan(tan(s) × cos(slope along))`. |
| `--spacing`, `--width` | The level distance from axle to axle, and the panel's width across the row, in any one unit. The width has to be the smaller. |
| `--min-angle`, `--max-angle` | The stops, from -90 to 90, to two decimal places. Level is 0. |
| `--from`, `--to` | The first and last local days, both included, in the years 0001 to 9998. |
| `--step` | Whole seconds of elapsed time, such as `30s`, `5m` or `1h`. |

The sun's position allows for refraction in ordinary air. It's good to about 0.01° in this century
and the last, and gets worse far from them. The angles leave no margin for that, or for errors in
the survey or the drive. To get one, add a little to `--width`.

## What's proved
- A commanded angle is always within the stops.
- By the program's shadow test, a row only shades its neighbour when it's on a stop, and the command
  is then flagged as shading. If the stops let the panels lie parallel to the ground, it never does.
- A step is stowed just when the sun's elevation is below 0. Otherwise it's backtracking just when
  the shadow test says that true tracking would shade.
- By day, a row that isn't shading is at the true tracking angle, as rounded and limited by the
  stops, or else one more hundredth of a degree toward that would shade.
- After the heading, one line is printed for each step from the start up to the end, in order, and
  each step is at least a second later than the one before.

## What's only tested
- The shadow test and the true tracking angle, against rays traced in three dimensions.
- The sun's position, against published examples and the Astronomical Almanac's formulas.
- Reading the options, finding where local days start and end, the stow angle, and the text of each
  line. Generated tables are read back, and each line is checked against the rules above.
- That the program doesn't panic. The proofs are about the calls that return.
