# backtrack

Prints the angles for a single-axis solar tracker through the day. It backtracks so that rows on
sloped ground don't shade their neighbours, keeps within the drive's stops, and stows at night.

    stet build -o tmp/backtrack
    tmp/backtrack --latitude 39.74 --longitude -105.18 --zone America/Denver \
      --azimuth 180 --slope-along 2 --slope-across 5 --spacing 5.5 --width 2.2 \
      --min-angle -60 --max-angle 60 --from 2027-06-21 --to 2027-06-21 --step 3h

```text
time                       sun_azimuth  sun_elevation   angle  mark          drive
2027-06-21T00:00:00-06:00      344.169        -25.166    0.00  stowed        free
2027-06-21T03:00:00-06:00       28.855        -21.132    0.00  stowed        free
2027-06-21T06:00:00-06:00       62.303          3.882   -0.84  backtracking  free
2027-06-21T09:00:00-06:00       88.697         36.911  -53.13  tracking      free
2027-06-21T12:00:00-06:00      136.321         69.021  -14.70  tracking      free
2027-06-21T15:00:00-06:00      245.455         60.375   27.17  tracking      free
2027-06-21T18:00:00-06:00      279.484         26.431   60.00  tracking      pinned
2027-06-21T21:00:00-06:00      306.567         -5.249    0.00  stowed        free
```

`drive` is `pinned` when the angle is on a stop, and `shading` when it's on a stop and the shadow
reaches the next row. It exits with 2 for a wrong option, and with 101 as soon as the table can't be
written. If a reader such as `head` closes the pipe, it exits quietly with 141.

## Options
All of them are required. Angles are in degrees, and right and left are as you look along a row
toward `--azimuth`. So with `--azimuth 180`, a positive angle faces the panels west, and positive
slopes fall to the south and the west. These are pvlib's signs.

| Option | Meaning |
|-|-|
| `--latitude`, `--longitude` | North and east are positive. |
| `--zone` | A name such as `America/Denver`, or a fixed offset such as `-07:00`. |
| `--azimuth` | Where the rows point, clockwise from true north. |
| `--slope-along` | How steeply the axles fall toward the azimuth. |
| `--slope-across` | How steeply the ground falls to the right, to two decimal places. It's the angle at which a panel lies parallel to the ground. If you surveyed a slope `s` in a vertical plane, give `atan(tan(s) × cos(slope along))`. |
| `--spacing`, `--width` | The level distance from axle to axle, and the panel's width across the row, in any one unit. The width has to be the smaller. |
| `--min-angle`, `--max-angle` | The stops, from -90 to 90, to two decimal places. Level is 0. |
| `--from`, `--to` | The first and last local days, both included, in the years 0001 to 9998. |
| `--step` | Whole seconds of elapsed time, such as `30s`, `5m` or `1h`. |

The sun's position allows for refraction in ordinary air. It's good to about 0.01° in this century
and the last, and gets worse far from them. The angles leave no margin for that, or for errors in
the survey or the drive. To get one, add a little to `--width`.

## What's proved
"Shades" and "true tracking" here mean the formulas in src/optics.stet. The program has its own
code for both, which is proved to agree with them.

Of each command:
- The angle is always within the stops.
- A row only shades its neighbour when it's on the stop nearest to lying parallel to the ground,
  and it's flagged as shading just when it does. If the stops let it lie parallel, it never shades.
- A step is stowed just when the sun's elevation is below 0. Otherwise it's backtracking just when
  true tracking would shade.
- A stowed row is as near to level as the stops allow.
- By day, a row's goal is the true tracking angle, as rounded, or if that's out of reach, the stop
  that's nearer to it by either way round. The row is at its goal whenever that's clear. Otherwise
  it only backs away toward lying parallel to the ground, and never past that.
- A row that has backed away from its goal, and is clear, gives up no more than a hundredth of a
  degree: one more hundredth toward it would shade, and so would any angle that catches as much
  light as that one does.

Of the table:
- Unless an option or the zone is refused, it's printed once, for the site, zone, rows, stops,
  dates and step that were read, and nothing else goes to standard output.
- The first step is the moment that the local clocks first reach `--from`. The rest follow one
  `--step` apart, for as long as the clocks have never passed `--to`.
- After the heading, one line is printed for each step, in order, and each step is at least a
  second later than the one before. It only stops short if output is lost, and then exits with 101.
- After its time, a line's columns are the sun's azimuth and elevation as worked out for that step,
  and then the angle, mark and flag of the command for that sun. There's no line break among
  or after them.

## What's only tested
- That the formulas in src/optics.stet describe real shadows. The prover doesn't know what a cosine
  is, so the code is compared with rays traced in three dimensions. A shadow that ends within a
  millionth of a panel's width from the next row's edge is a tie there, and may go either way.
- That an angle nearer the sun catches more light. The proof counts light on either side of a
  panel, so tests also search the drive's travel for a clear angle that's nearer the sun.
- The sun's position, against published examples, Bennett's formula for refraction, and the
  Astronomical Almanac's formulas from 1950 to 2050.
- Turning the command line's text into options and a zone, and refusing wrong ones.
- The heading, and the text of a line's time. Times are read back at every clock change in every
  zone up to 2040. The zones' rules come from the tz database, and are taken on trust.
- That it stops promptly on a full disk, and its exit codes for a wrong option and a closed pipe.
- The whole program at once. Generated tables, in any zone and at any fixed offset, are read back,
  and each line is checked against the rules above.
- That the program ends and doesn't panic. The proofs are about the calls that return.

## What's checked as it runs
The options' ranges, and that the sun's angles are finite numbers.
