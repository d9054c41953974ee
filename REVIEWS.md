# Reviews

## 2027-01-07, of 36ffd16
**No bug was found.**

### What was tried
- Some 6,000 random runs, with 950,000 lines, against a separate model of the shadows in three
  dimensions. They had even ground and surveys, linked rows, the poles, steep slopes, one-sided
  stops, any deadband, and `--drive`. The stops, shade, marks, `drive` column and waiting all agreed.
  In a sample of the lines, no clear angle had more light, apart from 5 below.
- The sun on those lines, from 1975 to 2060, was within 0.007° of the PSA algorithm's. Suns near the
  horizon, where refraction cuts in, weren't compared.
- Their times matched Python's, but for 23 runs after 2025 in Canada and Morocco. Python had the tz
  database 2025b, and the program has 2026f. Also tried: clock changes at midnight, a skipped day, a
  repeated day, offsets of ±23:59, and the years 0001 and 9998.
- Odd and extreme values of the options. Surveys that were doubled, cut short, linked or piped, that
  had odd numbers, names or line ends, or that were the program's own output. A full disk and a
  closed output. None caused a panic, and each refusal said why.
- The 16 given cases match, and so do README.md's counts of motor starts. A day of hourly steps for
  200,000 drives took about a second, and a year of 5-minute steps for 200 drives, with a deadband,
  took 6 s.

### For the owner to decide
These all keep to README.md and NOTES.md, but could cost a user. Each is on README.md's first site,
on 2027-06-21, unless it says otherwise.

1. **An angle is only clear at its line's moment.** A drive that holds it until the next line shades
   all through the evening's backtracking. With `--step 5m`, the 19:00 angle of 45.63 shades 3% of
   the next panel by 19:04, and the 20:25 angle shades 9% by 20:29. Should an angle be clear for its
   whole step?
2. **The deadband doesn't spare the motor in the evening.** With `--step 1m --deadband 1`, the drive
   goes from 30.22 at 19:30 to 29.82 at 19:31. The ticket says that it waits, but that would shade,
   which SPEC.md forbids. This is the first open question in NOTES.md.
3. **Farther rows do shade, with no warning.** On README.md's survey, at 07:25 on 2027-03-20, A1
   shades 71% of A3. Over a year of 5-minute steps, a row is more than 1% shaded in this way on about
   3% of the daytime lines, all with the sun below 4.4°.
4. **A drive can swing from stop to stop in one step, with no direct light to gain.** With
   `--latitude 60 --longitude 10 --zone Europe/Oslo --slope-along -10 --step 1m`, it goes from -60.00
   to 60.00 at 12:23 on 2027-12-31, and from -56.33 with `--deadband 5`. Without one, that year has
   58 moves of over 100°. The owner settled this before the ticket about sparing the motors.
5. **A row may stay on a stop and shade, though a clear angle is in reach** on the far side of the
   sun. With `--spacing 2.3 --slope-across 0 --min-angle 20 --max-angle 80`, the 14:30 line is
   `20.00 backtracking shading`, and 32 would be clear. It takes stops that keep the row from lying
   parallel to the ground, and the line does say `shading`. The owner has settled this too.
