// Runs the whole program on surveys, and compares its tables, warnings and refusals.
import server/scenarios { CommandResult, run_command }
import ../main { with_tool }
import ./runs { hillside, refused, rolling, run_survey, survey_heading, surveyed, warning_for }

test "each drive on rolling ground gets its own angle" with scenarios {
  expected = """
    time                       sun_azimuth  sun_elevation  mark              A1      A2      A3      A4      A5
    2027-03-20T00:00:00-06:00      334.213        -47.536  stowed          0.00    0.00    0.00    0.00    0.00
    2027-03-20T01:30:00-06:00        8.486        -50.165  stowed          0.00    0.00    0.00    0.00    0.00
    2027-03-20T03:00:00-06:00       39.792        -42.962  stowed          0.00    0.00    0.00    0.00    0.00
    2027-03-20T04:30:00-06:00       62.282        -29.449  stowed          0.00    0.00    0.00    0.00    0.00
    2027-03-20T06:00:00-06:00       79.006        -13.132  stowed          0.00    0.00    0.00    0.00    0.00
    2027-03-20T07:30:00-06:00       93.573          4.293  backtracking   -2.75    3.81    3.81   -5.99  -15.50
    2027-03-20T09:00:00-06:00      108.805         21.103  backtracking  -41.93  -28.36  -28.36  -60.00  -60.00
    2027-03-20T10:30:00-06:00      127.796         36.335  tracking      -46.25  -46.25  -46.25  -46.25  -46.25
    2027-03-20T12:00:00-06:00      154.401         47.299  tracking      -21.19  -21.19  -21.19  -21.19  -21.19
    2027-03-20T13:30:00-06:00      188.502         49.946  tracking        6.89    6.89    6.89    6.89    6.89
    2027-03-20T15:00:00-06:00      219.716         42.803  tracking       33.86   33.86   33.86   33.86   33.86
    2027-03-20T16:30:00-06:00      242.213         29.356  tracking       56.82   56.82   56.82   56.82   56.82
    2027-03-20T18:00:00-06:00      258.970         13.118  backtracking   27.50   27.50   26.60   10.23   10.23
    2027-03-20T19:30:00-06:00      273.574         -4.160  stowed          0.00    0.00    0.00    0.00    0.00
    2027-03-20T21:00:00-06:00      288.847        -21.078  stowed          0.00    0.00    0.00    0.00    0.00
    2027-03-20T22:30:00-06:00      307.884        -36.284  stowed          0.00    0.00    0.00    0.00    0.00
    """
  with_tool(() => {
    expect run_survey(rolling) == CommandResult { stdout: "{expected}\n" }
  })
}

test "a spreadsheet's survey, with linked rows and a long name, in Chile" with scenarios {
  contents = "\u{feff}drive, position, height\r\nwest-block.2,11,-0.4\r\n E_1 , -5.5 , 0.35\r\n\r\n"
    + "west-block.2,5.5,-0.1\r\ne_1,-11.2,0.2\r\nE_1,0,0\r\nwest-block.2,16.5,-1.1"
  changes = "--latitude -23.65 --longitude -70.4 --zone -04:00 --azimuth 0 --slope-along -3 "
    + "--min-angle -45 --max-angle 55 --from 2027-06-21 --to 2027-06-21 --step 110m"
  expected = """
    time                       sun_azimuth  sun_elevation  mark          west-block.2     E_1     e_1
    2027-06-21T00:00:00-04:00      270.941        -80.075  stowed                0.00    0.00    0.00
    2027-06-21T01:50:00-04:00       87.444        -74.726  stowed                0.00    0.00    0.00
    2027-06-21T03:40:00-04:00       81.081        -49.680  stowed                0.00    0.00    0.00
    2027-06-21T05:30:00-04:00       74.072        -25.089  stowed                0.00    0.00    0.00
    2027-06-21T07:20:00-04:00       64.972         -1.481  stowed                0.00    0.00    0.00
    2027-06-21T09:10:00-04:00       51.569         20.051  backtracking         55.00   48.47   48.47
    2027-06-21T11:00:00-04:00       29.906         36.660  tracking             35.54   35.54   35.54
    2027-06-21T12:50:00-04:00      357.941         42.902  tracking             -2.35   -2.35   -2.35
    2027-06-21T14:40:00-04:00      326.918         35.087  tracking            -39.69  -39.69  -39.69
    2027-06-21T16:30:00-04:00      306.487         17.667  backtracking        -13.12  -24.03  -45.00
    2027-06-21T18:20:00-04:00      293.770         -4.225  stowed                0.00    0.00    0.00
    2027-06-21T20:10:00-04:00      285.009        -27.992  stowed                0.00    0.00    0.00
    2027-06-21T22:00:00-04:00      278.154        -52.659  stowed                0.00    0.00    0.00
    2027-06-21T23:50:00-04:00      271.689        -77.736  stowed                0.00    0.00    0.00
    """
  with_tool(() => {
    expect run_survey(contents, changes)
      == CommandResult { stdout: "{expected}\n", stderr: warning_for(8) }
  })
}

test "a spreadsheet's empty rows are skipped" with scenarios {
  contents = ",,\r\ndrive,position,height\r\nA1,0,101.2\r\n , ,\r\n"
    + "A2,5.5,101.05\r\nA3,11,100.6\r\n,,\r\n,,,,\r\n"
  expected = """
    time                       sun_azimuth  sun_elevation  mark              A1      A2      A3
    2027-03-20T00:00:00-06:00      334.213        -47.536  stowed          0.00    0.00    0.00
    2027-03-20T03:00:00-06:00       39.792        -42.962  stowed          0.00    0.00    0.00
    2027-03-20T06:00:00-06:00       79.006        -13.132  stowed          0.00    0.00    0.00
    2027-03-20T09:00:00-06:00      108.805         21.103  backtracking  -41.93  -28.36  -28.36
    2027-03-20T12:00:00-06:00      154.401         47.299  tracking      -21.19  -21.19  -21.19
    2027-03-20T15:00:00-06:00      219.716         42.803  tracking       33.86   33.86   33.86
    2027-03-20T18:00:00-06:00      258.970         13.118  backtracking   27.50   27.50   38.58
    2027-03-20T21:00:00-06:00      288.847        -21.078  stowed          0.00    0.00    0.00
    """
  with_tool(() => {
    expect run_survey(contents, "--step 3h") == CommandResult { stdout: "{expected}\n" }
  })
}

test "a survey that's cut short in its last row gets its table, and a warning" with scenarios {
  expected = """
    time                       sun_azimuth  sun_elevation  mark              A1      A2      A3       B
    2027-03-20T00:00:00-06:00      334.213        -47.536  stowed          0.00    0.00    0.00    0.00
    2027-03-20T03:00:00-06:00       39.792        -42.962  stowed          0.00    0.00    0.00    0.00
    2027-03-20T06:00:00-06:00       79.006        -13.132  stowed          0.00    0.00    0.00    0.00
    2027-03-20T09:00:00-06:00      108.805         21.103  backtracking  -41.93  -28.36  -28.36  -20.38
    2027-03-20T12:00:00-06:00      154.401         47.299  tracking      -21.19  -21.19  -21.19  -21.19
    2027-03-20T15:00:00-06:00      219.716         42.803  tracking       33.86   33.86   33.86   33.86
    2027-03-20T18:00:00-06:00      258.970         13.118  backtracking   27.50   27.50   26.60   26.60
    2027-03-20T21:00:00-06:00      288.847        -21.078  stowed          0.00    0.00    0.00    0.00
    """
  contents = "{survey_heading}A1,0,101.20\nA2,5.5,101.05\nA3,11,100.60\nB,16.8,100.55\nB,22,100"
  with_tool(() => {
    expect run_survey(contents, "--step 3h")
      == CommandResult { stdout: "{expected}\n", stderr: warning_for(6) }
  })
}

test "with --drive, a survey that's cut short gets a warning that counts blank lines"
    with scenarios {
  expected = """
    time                       sun_azimuth  sun_elevation   angle  mark          drive
    2027-03-20T00:00:00-06:00      334.213        -47.536    0.00  stowed        free
    2027-03-20T03:00:00-06:00       39.792        -42.962    0.00  stowed        free
    2027-03-20T06:00:00-06:00       79.006        -13.132    0.00  stowed        free
    2027-03-20T09:00:00-06:00      108.805         21.103  -41.93  backtracking  free
    2027-03-20T12:00:00-06:00      154.401         47.299  -21.19  tracking      free
    2027-03-20T15:00:00-06:00      219.716         42.803   33.86  tracking      free
    2027-03-20T18:00:00-06:00      258.970         13.118   27.50  backtracking  free
    2027-03-20T21:00:00-06:00      288.847        -21.078    0.00  stowed        free
    """
  contents = "\r\ndrive,position,height\r\nA1,0,101.20\r\nA2,5.5,101.05\r\n,,\r\n"
    + "A3,11,100.60\r\nB,16.8,100.55\r\nB,22,100.90"
  with_tool(() => {
    expect run_survey(contents, "--step 3h --drive A1")
      == CommandResult { stdout: "{expected}\n", stderr: warning_for(8) }
  })
}

test "a survey whose last row ends in a bare CR gets its table, and a warning" with scenarios {
  contents = "drive,position,height\r\neast,\t4400011.2,1500.1\r\nwest,4400000.1\t,1500\r\n"
    + "mid,4400005.6,1500.45\r"
  changes = "--latitude -31.95 --longitude 141.45 --zone Australia/Broken_Hill --azimuth 0 "
    + "--slope-along 0 --from 2027-10-03 --to 2027-10-03 --step 100m"
  expected = """
    time                       sun_azimuth  sun_elevation  mark            east    west     mid
    2027-10-03T00:00:00+09:30      177.249        -54.381  stowed          0.00    0.00    0.00
    2027-10-03T01:40:00+09:30      139.662        -46.325  stowed          0.00    0.00    0.00
    2027-10-03T04:20:00+10:30      116.059        -29.454  stowed          0.00    0.00    0.00
    2027-10-03T06:00:00+10:30      100.345         -9.302  stowed          0.00    0.00    0.00
    2027-10-03T07:40:00+10:30       87.013         11.917  backtracking   31.07    6.52    6.52
    2027-10-03T09:20:00+10:30       72.060         32.709  tracking       55.98   55.98   55.98
    2027-10-03T11:00:00+10:30       49.250         51.280  tracking       31.27   31.27   31.27
    2027-10-03T12:40:00+10:30        7.077         61.708  tracking        3.79    3.79    3.79
    2027-10-03T14:20:00+10:30      319.680         55.339  tracking      -24.10  -24.10  -24.10
    2027-10-03T16:00:00+10:30      292.799         38.108  tracking      -49.61  -49.61  -49.61
    2027-10-03T17:40:00+10:30      276.525         17.653  backtracking  -20.90  -55.47  -20.90
    2027-10-03T19:20:00+10:30      263.124         -3.555  stowed          0.00    0.00    0.00
    2027-10-03T21:00:00+10:30      248.422        -24.075  stowed          0.00    0.00    0.00
    2027-10-03T22:40:00+10:30      227.619        -42.107  stowed          0.00    0.00    0.00
    """
  with_tool(() => {
    expect run_survey(contents, changes)
      == CommandResult { stdout: "{expected}\n", stderr: warning_for(4) }
  })
}

test "a wrong survey is explained, and no table is printed" with scenarios {
  with_tool(() => {
    expect run_command(surveyed) == refused("\"rows.csv\": no such file or folder")
    expect run_survey("") == refused("the survey has to have at least two rows")
    expect run_survey("{survey_heading}A,0,0")
      == refused("the survey has to have at least two rows")
    expect run_survey("A,0,0\nB,5.5,0")
      == refused("line 1 of the survey: the heading has to be drive,position,height")
    expect run_survey("{survey_heading}A,0,100\n\nB,5.5,100\n\n\nC,11,nan\n")
      == refused("line 7 of the survey: the height has to be a finite number")
    expect run_survey("{survey_heading}A1,0,100\nB7,8,100.1\nA2,5.5,100.2\n", "--width 2.5")
      == refused("the gap between A2 at 5.5 and B7 at 8: its spacing has to be more than --width")
    expect run_survey("{survey_heading}A1,0,100\nA2,5.5,100.2\nC9,11,100.8\n", "--min-angle -5")
      == refused(
        "the gap between A2 at 5.5 and C9 at 11: "
          + "its slope of -6.22 has to be from --min-angle to --max-angle"
      )
  })
}

test "a refused gap's drives are named in full, however long" with scenarios {
  (left, right) = ("L".repeat(3000), "R".repeat(3000))
  with_tool(() => {
    message = run_survey("{survey_heading}{left},0,0\n{right},1,0").stderr
    expect message.contains(left) and message.contains(right)
  })
}

test "one drive's table has the same six columns as even ground's" with scenarios {
  expected = """
    time                       sun_azimuth  sun_elevation   angle  mark          drive
    2027-12-21T00:00:00-07:00        1.175        -73.692    0.00  stowed        free
    2027-12-21T01:35:00-07:00       58.498        -63.933    0.00  stowed        free
    2027-12-21T03:10:00-07:00       82.640        -46.702    0.00  stowed        free
    2027-12-21T04:45:00-07:00       97.883        -28.500    0.00  stowed        free
    2027-12-21T06:20:00-07:00      111.523        -10.883    0.00  stowed        free
    2027-12-21T07:55:00-07:00      126.381          5.235  -12.04  backtracking  free
    2027-12-21T09:30:00-07:00      144.347         17.974  -58.83  tracking      free
    2027-12-21T11:05:00-07:00      166.316         25.621  -24.75  tracking      free
    2027-12-21T12:40:00-07:00      190.520         26.128   19.19  tracking      free
    2027-12-21T14:15:00-07:00      212.962         19.337   55.07  tracking      free
    2027-12-21T15:50:00-07:00      231.446          7.123    5.59  backtracking  free
    2027-12-21T17:25:00-07:00      246.619         -8.643    0.00  stowed        free
    2027-12-21T19:00:00-07:00      260.291        -26.105    0.00  stowed        free
    2027-12-21T20:35:00-07:00      275.075        -44.293    0.00  stowed        free
    2027-12-21T22:10:00-07:00      297.163        -61.820    0.00  stowed        free
    2027-12-21T23:45:00-07:00      348.631        -73.429    0.00  stowed        free
    """
  with_tool(() => {
    expect run_survey(rolling, "--from 2027-12-21 --to 2027-12-21 --step 95m --drive A4")
      == CommandResult { stdout: "{expected}\n" }
  })
}

test "an even survey of rows that slope too gives the table for its slope across" with scenarios {
  expected = """
    time                       sun_azimuth  sun_elevation   angle  mark          drive
    2027-03-20T00:00:00-06:00      334.213        -47.536    0.00  stowed        free
    2027-03-20T02:00:00-06:00       19.828        -48.743    0.00  stowed        free
    2027-03-20T04:00:00-06:00       55.635        -34.398    0.00  stowed        free
    2027-03-20T06:00:00-06:00       79.006        -13.132    0.00  stowed        free
    2027-03-20T08:00:00-06:00       98.441          9.939   -2.70  backtracking  free
    2027-03-20T10:00:00-06:00      120.814         31.567  -49.79  tracking      free
    2027-03-20T12:00:00-06:00      154.401         47.299  -18.65  tracking      free
    2027-03-20T14:00:00-06:00      199.799         48.542   14.22  tracking      free
    2027-03-20T16:00:00-06:00      235.557         34.283   45.70  tracking      free
    2027-03-20T18:00:00-06:00      258.970         13.118   39.84  backtracking  free
    2027-03-20T20:00:00-06:00      278.455         -9.889    0.00  stowed        free
    2027-03-20T22:00:00-06:00      300.887        -31.529    0.00  stowed        free
    """
  contents = "{survey_heading}P,0,12\nQ,5,11.5\nR,10,11\n"
  even = "{hillside} --spacing 5 --slope-across 5.52 --from 2027-03-20 --to 2027-03-20"
  with_tool(() => {
    expect run_survey(contents, "--slope-along 15 --step 2h --drive Q")
      == CommandResult { stdout: "{expected}\n" }
    expect run_command("{even} --slope-along 15 --step 2h").stdout == "{expected}\n"
  })
}

test "a drive's name may look like an option" with scenarios {
  name = each("-x", "-", "--", "--help")
  with_tool(() => {
    expected = run_survey(rolling, "--drive A4")
    expect run_survey(rolling.replace("A4", name), "--drive {name}") == expected
  })
}

test "--drive has to name one of a sound survey's drives" with scenarios {
  with_tool(() => {
    expect run_survey(rolling, "--drive a4") == refused("the survey has no drive named a4")
    expect run_command("{hillside} --drive A4") == refused("--drive needs --survey (see --help)")
    expect run_survey("{rolling}A6,23,100.9", "--drive A1")
      == refused("the gap between A5 at 22 and A6 at 23: its spacing has to be more than --width")
  })
}

test "the leftmost wrong gap is the one refused, though --drive names a sound drive"
    with scenarios {
  contents = "{survey_heading}E,114,0\nD,113.3,0\nC,107.8,0\nB,102.3,0\nA,100.1,0\n"
  with_tool(() => {
    expect run_survey(contents, "--step 3h --drive C") == refused(
      "the gap between A at 100.1 and B at 102.3: its spacing has to be more than --width"
    )
  })
}

test "a --drive that differs only in case is refused, with no warning of a cut" with scenarios {
  contents = "{survey_heading}A1,0,101.20\nA2,5.5,101.05{each("\n", "")}"
  with_tool(() => {
    expect run_survey(contents, "--step 3h --drive a1")
      == refused("the survey has no drive named a1")
  })
}
