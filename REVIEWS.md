# Reviews

## 2027-01-07, of 36ffd16
**No bug was found.**

### What was tried
- Some 6,000 random runs, with 950,000 lines, against a separate model of the shadows in three
  dimensions. They had even ground and surveys, linked rows, the poles, steep slopes, one-sided
  stops, any deadband, and `--drive`. The stops, shade, marks, `drive` column and waiting all agreed.
  In a sample of the lines, no clear angle had more light, apart from 5 below.
- The sun on those lines, from 1975 to 2060, was within 0.007° of the PSA algorithm's. Suns near the
  horizon, where refraction cuts in, weren't compared.
- Their times matched Python's, but for 23 runs after 2025 in Canada and Morocco. Python had the tz
  database 2025b, and the program has 2026f. Also tried: clock changes at midnight, a skipped day, a
  repeated day, offsets of ±23:59, and the years 0001 and 9998.
- Odd and extreme values of the options. Surveys that were doubled, cut short, linked or piped, that
  had odd numbers, names or line ends, or that were the program's own output. A full disk and a
  closed output. None caused a panic, and each refusal said why.
- The 16 given cases match, and so do README.md's counts of motor starts. A day of hourly steps for
  200,000 drives took about a second, and a year of 5-minute steps for 200 drives, with a deadband,
  took 6 s.

### For the owner to decide
These all keep to README.md and NOTES.md, but could cost a user. Each is on README.md's first site,
on 2027-06-21, unless it says otherwise.

1. **An angle is only clear at its line's moment.** A drive that holds it until the next line shades
   all through the evening's backtracking. With `--step 5m`, the 19:00 angle of 45.63 shades 3% of
   the next panel by 19:04, and the 20:25 angle shades 9% by 20:29. Should an angle be clear for its
   whole step?
2. **The deadband doesn't spare the motor in the evening.** With `--step 1m --deadband 1`, the drive
   goes from 30.22 at 19:30 to 29.82 at 19:31. The ticket says that it waits, but that would shade,
   which SPEC.md forbids. This is the first open question in NOTES.md.
3. **Farther rows do shade, with no warning.** On README.md's survey, at 07:25 on 2027-03-20, A1
   shades 71% of A3. Over a year of 5-minute steps, a row is more than 1% shaded in this way on about
   3% of the daytime lines, all with the sun below 4.4°.
4. **A drive can swing from stop to stop in one step, with no direct light to gain.** With
   `--latitude 60 --longitude 10 --zone Europe/Oslo --slope-along -10 --step 1m`, it goes from -60.00
   to 60.00 at 12:23 on 2027-12-31, and from -56.33 with `--deadband 5`. Without one, that year has
   58 moves of over 100°. The owner settled this before the ticket about sparing the motors.
5. **A row may stay on a stop and shade, though a clear angle is in reach** on the far side of the
   sun. With `--spacing 2.3 --slope-across 0 --min-angle 20 --max-angle 80`, the 14:30 line is
   `20.00 backtracking shading`, and 32 would be clear. It takes stops that keep the row from lying
   parallel to the ground, and the line does say `shading`. The owner has settled this too.

## 2027-01-07, of 7f6a9ee
**No bug was found.** This review looked where the one above didn't.

### What was tried
- The sun on 700,000 lines from 1900 to 2099, against the larger terms of VSOP87, with the same
  formula for refraction. It was within 0.0101°, and so were the 24,000 suns near the horizon. Where
  the two disagreed about stowing, the sun was within 0.004° of the horizon.
- 1,500 random surveys, each described from the other end of the rows, in a unit 1,000 times smaller
  with another zero, and with its lines shuffled. Without a deadband, each was also run a day at a
  time, with a longer step, and in another zone. No angle changed, but for its sign when mirrored.
- Every hour of 2027, 2041 and 2100 in 598 zones, against Go's tz database 2025c. The offsets
  differed only in Canada, Morocco, Western Sahara, Cuba and Moldova. The program's 2026f is newer,
  and there was no second copy of it to check against.
- A reader that stalls for 150 s, a non-blocking pipe, a survey that pauses for 140 s in a pipe, and
  one that's replaced during the run. Each gave the whole table. A signal or a limit on the file's
  size never ended in exit code 0.
- Other ways to write a step, zone, date or number. Surveys with map coordinates, exponents, bare
  CRs, trailing commas, padding of NULs, or drives named like the headings. Each was read as
  written, or refused with a reason.
- A day of hourly steps for one drive of 200,000 rows took 0.3 s. A year of 1-second steps took
  51 s, in the same 14 MB as a month.

### For the owner to decide
These keep to README.md and NOTES.md too. Each is on README.md's first site, or on its survey.

1. **A survey that's cut short can give wrong angles, with no warning.** Drop `.90` and the line
   break from the end of README.md's survey. At 18:00 on 2027-03-20, B gets 26.60 and not 10.23,
   which shades 37% of its real neighbour. The ticket allows a missing final line break, so the
   program can't tell. Should it warn of one?
2. **The deadband doesn't spare the motor at dawn either, while the sun is behind the slope.** With
   `--step 1m --deadband 5` on 2027-06-21, the drive goes to -16.75 at 05:35, and then moves on every
   line until 06:09, though the ground hides the sun. That's 28 of an average day's 154 starts, and
   53 of 149 with `--slope-across 10`. README.md and NOTES.md only name the evening. It follows from
   the settled rule that such a sun lights the rows.
3. **Adding to `--width` gives almost no margin when the sun grazes the slope.** Say that the next
   row is 2 cm lower than the options put it. At 06:15 on 2027-06-21 it's 18% shaded, and still 11%
   with `--width 2.4`. At 06:10 it's 97% with either. The wider panel clears it from 06:25. There's
   little light to lose at those times, but README.md offers this margin with no such limit.
4. **Rounding a gap's slope lets a surveyed row shade a little.** By the survey's own heights, a row
   is over 1% shaded on 925 of 2027's 266,000 daytime minutes. The worst is 98%, at 07:22 on
   2027-12-21, with the panels edge on to the sun. The ticket asks for this rounding, and it moves a
   shadow by under a millimetre, so this matters least.
