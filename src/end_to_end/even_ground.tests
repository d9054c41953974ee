// Runs the whole program on even ground, and compares its tables.
import server/scenarios { CommandResult, run_command }
import ../main { with_tool }
import ./runs { hillside }

test "a summer day on a hillside in Colorado" with scenarios {
  expected = """
    time                       sun_azimuth  sun_elevation   angle  mark          drive
    2027-06-21T00:00:00-06:00      344.169        -25.166    0.00  stowed        free
    2027-06-21T03:00:00-06:00       28.855        -21.132    0.00  stowed        free
    2027-06-21T06:00:00-06:00       62.303          3.882   -0.84  backtracking  free
    2027-06-21T09:00:00-06:00       88.697         36.911  -53.13  tracking      free
    2027-06-21T12:00:00-06:00      136.321         69.021  -14.70  tracking      free
    2027-06-21T15:00:00-06:00      245.455         60.375   27.17  tracking      free
    2027-06-21T18:00:00-06:00      279.484         26.431   60.00  tracking      pinned
    2027-06-21T21:00:00-06:00      306.567         -5.249    0.00  stowed        free
    """
  with_tool(() => {
    expect run_command(hillside) == CommandResult { stdout: "{expected}\n" }
  })
}

test "the panels stay stowed through a polar night, and never stow under a midnight sun"
    with scenarios {
  svalbard = "{hillside} --latitude 78.2 --longitude 15.6 --zone Arctic/Longyearbyen --step 1h"
  with_tool(() => {
    expect run_command("{svalbard} --from 2027-12-21 --to 2027-12-21").stdout.count("stowed") == 24
    expect run_command(svalbard).stdout.count("tracking") == 24
  })
}

test "a sun that's behind the panels takes a row from one stop to the other" with scenarios {
  changes = "--latitude 60 --longitude 10 --zone Europe/Oslo --slope-along -15 --min-angle -45 "
    + "--from 2027-12-21 --to 2027-12-21 --step 80m"
  expected = """
    time                       sun_azimuth  sun_elevation   angle  mark          drive
    2027-12-21T00:00:00+01:00      353.206        -53.302    0.00  stowed        free
    2027-12-21T01:20:00+01:00       23.498        -51.844    0.00  stowed        free
    2027-12-21T02:40:00+01:00       50.019        -45.856    0.00  stowed        free
    2027-12-21T04:00:00+01:00       71.681        -37.148    0.00  stowed        free
    2027-12-21T05:20:00+01:00       90.039        -27.316    0.00  stowed        free
    2027-12-21T06:40:00+01:00      106.796        -17.464    0.00  stowed        free
    2027-12-21T08:00:00+01:00      123.185         -8.434    0.00  stowed        free
    2027-12-21T09:20:00+01:00      139.998         -0.978    0.00  stowed        free
    2027-12-21T10:40:00+01:00      157.596          4.373  -45.00  tracking      pinned
    2027-12-21T12:00:00+01:00      175.863          6.613  -45.00  tracking      pinned
    2027-12-21T13:20:00+01:00      194.274          5.747   60.00  tracking      pinned
    2027-12-21T14:40:00+01:00      212.215          1.966   57.26  backtracking  free
    2027-12-21T16:00:00+01:00      229.362         -4.855    0.00  stowed        free
    2027-12-21T17:20:00+01:00      245.868        -13.271    0.00  stowed        free
    2027-12-21T18:40:00+01:00      262.335        -22.851    0.00  stowed        free
    2027-12-21T20:00:00+01:00      279.791        -32.807    0.00  stowed        free
    2027-12-21T21:20:00+01:00      299.739        -42.184    0.00  stowed        free
    2027-12-21T22:40:00+01:00      323.976        -49.623    0.00  stowed        free
    """
  with_tool(() => {
    expect run_command("{hillside} {changes}") == CommandResult { stdout: "{expected}\n" }
  })
}

test "when the clocks go back, the repeated hour has two lines with different offsets"
    with scenarios {
  changes = "--from 2027-11-07 --to 2027-11-07 --step 1h"
  expected = """
    time                       sun_azimuth  sun_elevation   angle  mark          drive
    2027-11-07T00:00:00-06:00      334.521        -64.570    0.00  stowed        free
    2027-11-07T01:00:00-06:00        9.347        -66.244    0.00  stowed        free
    2027-11-07T01:00:00-07:00       40.394        -61.312    0.00  stowed        free
    2027-11-07T02:00:00-07:00       61.220        -52.338    0.00  stowed        free
    2027-11-07T03:00:00-07:00       75.432        -41.628    0.00  stowed        free
    2027-11-07T04:00:00-07:00       86.389        -30.258    0.00  stowed        free
    2027-11-07T05:00:00-07:00       95.916        -18.748    0.00  stowed        free
    2027-11-07T06:00:00-07:00      105.058         -7.426    0.00  stowed        free
    2027-11-07T07:00:00-07:00      114.552          3.619    4.60  backtracking  free
    2027-11-07T08:00:00-07:00      125.032         13.475  -15.56  backtracking  free
    2027-11-07T09:00:00-07:00      137.092         22.139  -57.59  tracking      free
    2027-11-07T10:00:00-07:00      151.186         28.886  -39.63  tracking      free
    2027-11-07T11:00:00-07:00      167.285         32.973  -17.88  tracking      free
    2027-11-07T12:00:00-07:00      184.503         33.790    6.37  tracking      free
    2027-11-07T13:00:00-07:00      201.296         31.195   29.66  tracking      free
    2027-11-07T14:00:00-07:00      216.383         25.613   49.47  tracking      free
    2027-11-07T15:00:00-07:00      229.361         17.764   60.00  tracking      pinned
    2027-11-07T16:00:00-07:00      240.506          8.369   32.03  backtracking  free
    2027-11-07T17:00:00-07:00      250.372         -2.230    0.00  stowed        free
    2027-11-07T18:00:00-07:00      259.574        -13.367    0.00  stowed        free
    2027-11-07T19:00:00-07:00      268.779        -24.835    0.00  stowed        free
    2027-11-07T20:00:00-07:00      278.843        -36.338    0.00  stowed        free
    2027-11-07T21:00:00-07:00      291.136        -47.479    0.00  stowed        free
    2027-11-07T22:00:00-07:00      308.206        -57.526    0.00  stowed        free
    2027-11-07T23:00:00-07:00      334.253        -64.840    0.00  stowed        free
    """
  with_tool(() => {
    expect run_command("{hillside} {changes}") == CommandResult { stdout: "{expected}\n" }
  })
}

test "an old offset is printed with its seconds, and a repeated option's last value is used"
    with scenarios {
  changes = "--latitude 6.3 --longitude -10.8 --zone Africa/Monrovia "
    + "--from 1971-06-01 --to 1971-06-01 --step 150m"
  expected = """
    time                       sun_azimuth  sun_elevation   angle  mark          drive
    1971-06-01T00:00:00-00:44:30        1.820        -61.747    0.00  stowed        free
    1971-06-01T02:30:00-00:44:30       51.938        -42.939    0.00  stowed        free
    1971-06-01T05:00:00-00:44:30       66.207        -10.557    0.00  stowed        free
    1971-06-01T07:30:00-00:44:30       68.707         24.076  -34.01  backtracking  free
    1971-06-01T10:00:00-00:44:30       57.840         57.840  -28.32  tracking      free
    1971-06-01T12:30:00-00:44:30      333.496         72.316    8.18  tracking      free
    1971-06-01T15:00:00-00:44:30      294.399         43.041   44.74  tracking      free
    1971-06-01T17:30:00-00:44:30      291.425          8.558   27.18  backtracking  free
    1971-06-01T20:00:00-00:44:30      298.146        -25.587    0.00  stowed        free
    1971-06-01T22:30:00-00:44:30      323.903        -54.607    0.00  stowed        free
    """
  with_tool(() => {
    expect run_command("--step 1h {hillside} {changes}") == CommandResult { stdout: "{expected}\n" }
  })
}

test "a day that the clocks skipped has only the heading" with scenarios {
  changes = "--latitude -13.83 --longitude -171.76 --zone Pacific/Apia "
    + "--from 2011-12-30 --to 2011-12-30 --step 1h"
  expected = """
    time                       sun_azimuth  sun_elevation   angle  mark          drive
    """
  with_tool(() => {
    expect run_command("{hillside} {changes}") == CommandResult { stdout: "{expected}\n" }
  })
}
