// Runs the whole program with --deadband, on even ground and on surveys.
import server/scenarios { CommandResult, run_command }
import ../main { with_tool }
import ./runs { hillside, linked, run_survey }
import ./tables { read_table }

test "with a deadband, a drive makes fewer and larger moves" with scenarios {
  expected = """
    time                       sun_azimuth  sun_elevation   angle  mark          drive
    2027-06-21T00:00:00-06:00      344.169        -25.166    0.00  stowed        free
    2027-06-21T01:00:00-06:00      359.369        -26.822    0.00  stowed        free
    2027-06-21T02:00:00-06:00       14.616        -25.414    0.00  stowed        free
    2027-06-21T03:00:00-06:00       28.855        -21.132    0.00  stowed        free
    2027-06-21T04:00:00-06:00       41.510        -14.478    0.00  stowed        free
    2027-06-21T05:00:00-06:00       52.555         -6.035    0.00  stowed        free
    2027-06-21T06:00:00-06:00       62.303          3.882    0.00  backtracking  free
    2027-06-21T07:00:00-06:00       71.203         14.336    0.00  backtracking  free
    2027-06-21T08:00:00-06:00       79.778         25.462  -36.05  backtracking  free
    2027-06-21T09:00:00-06:00       88.697         36.911  -36.05  tracking      free
    2027-06-21T10:00:00-06:00       99.035         48.397  -36.05  tracking      free
    2027-06-21T11:00:00-06:00      113.039         59.474  -36.05  tracking      free
    2027-06-21T12:00:00-06:00      136.321         69.021  -14.70  tracking      free
    2027-06-21T13:00:00-06:00      177.907         73.693  -14.70  tracking      free
    2027-06-21T14:00:00-06:00      220.927         69.684   13.51  tracking      free
    2027-06-21T15:00:00-06:00      245.455         60.375   13.51  tracking      free
    2027-06-21T16:00:00-06:00      259.958         49.368   40.07  tracking      free
    2027-06-21T17:00:00-06:00      270.495         37.895   40.07  tracking      free
    2027-06-21T18:00:00-06:00      279.484         26.431   40.07  tracking      free
    2027-06-21T19:00:00-06:00      288.059         15.266   40.07  backtracking  free
    2027-06-21T20:00:00-06:00      296.910          4.730   19.60  backtracking  free
    2027-06-21T21:00:00-06:00      306.567         -5.249    0.00  stowed        free
    2027-06-21T22:00:00-06:00      317.486        -13.819    0.00  stowed        free
    2027-06-21T23:00:00-06:00      329.998        -20.649    0.00  stowed        free
    """
  with_tool(() => {
    expect run_command("{hillside} --step 1h --deadband 20")
      == CommandResult { stdout: "{expected}\n" }
  })
}

test "a difference of exactly the deadband moves a drive, as at 10:00 here" with scenarios {
  expected = """
    time                       sun_azimuth  sun_elevation   angle  mark          drive
    2027-02-06T00:00:00-07:00      351.352        -65.711    0.00  stowed        free
    2027-02-06T01:00:00-07:00       25.497        -63.965    0.00  stowed        free
    2027-02-06T02:00:00-07:00       51.092        -56.730    0.00  stowed        free
    2027-02-06T03:00:00-07:00       68.121        -46.755    0.00  stowed        free
    2027-02-06T04:00:00-07:00       80.469        -35.651    0.00  stowed        free
    2027-02-06T05:00:00-07:00       90.596        -24.157    0.00  stowed        free
    2027-02-06T06:00:00-07:00       99.857        -12.677    0.00  stowed        free
    2027-02-06T07:00:00-07:00      109.109         -1.512    0.00  stowed        free
    2027-02-06T08:00:00-07:00      119.030          9.120    0.00  backtracking  free
    2027-02-06T09:00:00-07:00      130.254         18.570  -34.67  backtracking  free
    2027-02-06T10:00:00-07:00      143.355         26.468  -48.63  tracking      free
    2027-02-06T11:00:00-07:00      158.634         32.081  -28.94  tracking      free
    2027-02-06T12:00:00-07:00      175.675         34.666   -5.93  tracking      free
    2027-02-06T13:00:00-07:00      193.138         33.789   17.92  tracking      free
    2027-02-06T14:00:00-07:00      209.413         29.607   39.38  tracking      free
    2027-02-06T15:00:00-07:00      223.604         22.754   57.20  tracking      free
    2027-02-06T16:00:00-07:00      235.712         13.995   57.20  backtracking  free
    2027-02-06T17:00:00-07:00      246.221          4.051   21.35  backtracking  free
    2027-02-06T18:00:00-07:00      255.748         -7.030    0.00  stowed        free
    2027-02-06T19:00:00-07:00      264.944        -18.380    0.00  stowed        free
    2027-02-06T20:00:00-07:00      274.554        -29.892    0.00  stowed        free
    2027-02-06T21:00:00-07:00      285.636        -41.228    0.00  stowed        free
    2027-02-06T22:00:00-07:00      300.004        -51.852    0.00  stowed        free
    2027-02-06T23:00:00-07:00      320.883        -60.663    0.00  stowed        free
    """
  with_tool(() => {
    expect run_command("{hillside} --from 2027-02-06 --to 2027-02-06 --step 1h --deadband 13.96")
      == CommandResult { stdout: "{expected}\n" }
  })
}

test "the first line has the usual angle, and waiting lasts over midnight" with scenarios {
  arctic = "--latitude 82.5 --longitude -60 --zone UTC --slope-along 0 --slope-across 0 --spacing 9"
  expected = """
    time                       sun_azimuth  sun_elevation   angle  mark          drive
    2027-06-21T00:00:00+00:00      302.124         19.629   60.00  tracking      pinned
    2027-06-21T02:00:00+00:00      330.947         16.974   60.00  tracking      pinned
    2027-06-21T04:00:00+00:00      359.593         15.992    1.42  tracking      free
    2027-06-21T06:00:00+00:00       28.237         16.921  -57.26  tracking      free
    2027-06-21T08:00:00+00:00       57.051         19.537  -57.26  tracking      free
    2027-06-21T10:00:00+00:00       86.326         23.205  -57.26  tracking      free
    2027-06-21T12:00:00+00:00      116.434         26.994  -57.26  tracking      free
    2027-06-21T14:00:00+00:00      147.586         29.868  -57.26  tracking      free
    2027-06-21T16:00:00+00:00      179.515         30.963   -0.81  tracking      free
    2027-06-21T18:00:00+00:00      211.456         29.930   42.19  tracking      free
    2027-06-21T20:00:00+00:00      242.639         27.099   42.19  tracking      free
    2027-06-21T22:00:00+00:00      272.777         23.322   42.19  tracking      free
    2027-06-22T00:00:00+00:00      302.071         19.636   42.19  tracking      free
    2027-06-22T02:00:00+00:00      330.895         16.977   42.19  tracking      free
    2027-06-22T04:00:00+00:00      359.541         15.992    1.60  tracking      free
    2027-06-22T06:00:00+00:00       28.185         16.916  -57.22  tracking      free
    2027-06-22T08:00:00+00:00       56.999         19.529  -57.22  tracking      free
    2027-06-22T10:00:00+00:00       86.273         23.195  -57.22  tracking      free
    2027-06-22T12:00:00+00:00      116.379         26.985  -57.22  tracking      free
    2027-06-22T14:00:00+00:00      147.529         29.860  -57.22  tracking      free
    2027-06-22T16:00:00+00:00      179.456         30.959   -0.91  tracking      free
    2027-06-22T18:00:00+00:00      211.399         29.929   42.14  tracking      free
    2027-06-22T20:00:00+00:00      242.582         27.100   42.14  tracking      free
    2027-06-22T22:00:00+00:00      272.722         23.324   42.14  tracking      free
    """
  with_tool(() => {
    expect run_command("{hillside} {arctic} --to 2027-06-22 --step 2h --deadband 20")
      == CommandResult { stdout: "{expected}\n" }
  })
}

test "a deadband of 0 gives the usual angles" with scenarios {
  expected = """
    time                       sun_azimuth  sun_elevation   angle  mark          drive
    2027-12-21T00:00:00-07:00        1.175        -73.692    0.00  stowed        free
    2027-12-21T02:00:00-07:00       66.626        -59.667    0.00  stowed        free
    2027-12-21T04:00:00-07:00       91.117        -37.116    0.00  stowed        free
    2027-12-21T06:00:00-07:00      108.624        -14.493    0.00  stowed        free
    2027-12-21T08:00:00-07:00      127.235          5.988   -1.06  backtracking  free
    2027-12-21T10:00:00-07:00      150.866         21.056  -49.54  tracking      free
    2027-12-21T12:00:00-07:00      180.306         26.854    0.57  tracking      free
    2027-12-21T14:00:00-07:00      209.667         20.831   50.32  tracking      free
    2027-12-21T16:00:00-07:00      233.173          5.629   27.33  backtracking  free
    2027-12-21T18:00:00-07:00      251.718        -14.928    0.00  stowed        free
    2027-12-21T20:00:00-07:00      269.256        -37.574    0.00  stowed        free
    2027-12-21T22:00:00-07:00      294.069        -60.088    0.00  stowed        free
    """
  with_tool(() => {
    expect run_command("{hillside} --from 2027-12-21 --to 2027-12-21 --step 2h --deadband 0")
      == CommandResult { stdout: "{expected}\n" }
  })
}

test "each of a survey's drives waits or moves by itself" with scenarios {
  expected = """
    time                       sun_azimuth  sun_elevation  mark              A1      A2      A3       B
    2027-05-07T00:00:00-06:00      343.785        -31.939  stowed          0.00    0.00    0.00    0.00
    2027-05-07T01:00:00-06:00        0.771        -33.484  stowed          0.00    0.00    0.00    0.00
    2027-05-07T02:00:00-06:00       17.680        -31.616  stowed          0.00    0.00    0.00    0.00
    2027-05-07T03:00:00-06:00       33.119        -26.643  stowed          0.00    0.00    0.00    0.00
    2027-05-07T04:00:00-06:00       46.494        -19.239  stowed          0.00    0.00    0.00    0.00
    2027-05-07T05:00:00-06:00       57.963        -10.110  stowed          0.00    0.00    0.00    0.00
    2027-05-07T06:00:00-06:00       68.034          0.630  backtracking    0.00    0.00    0.00    0.00
    2027-05-07T07:00:00-06:00       77.305         11.261  backtracking    0.00    0.00    0.00    0.00
    2027-05-07T08:00:00-06:00       86.421         22.633  backtracking  -41.08  -27.82  -27.82  -59.48
    2027-05-07T09:00:00-06:00       96.174         34.143  tracking      -41.08  -55.57  -55.57  -59.48
    2027-05-07T10:00:00-06:00      107.781         45.416  tracking      -41.08  -55.57  -55.57  -59.48
    2027-05-07T11:00:00-06:00      123.484         55.828  tracking      -41.08  -29.22  -29.22  -29.22
    2027-05-07T12:00:00-06:00      147.335         64.000  tracking      -14.56  -29.22  -29.22  -29.22
    2027-05-07T13:00:00-06:00      181.677         67.171  tracking      -14.56    0.70    0.70    0.70
    2027-05-07T14:00:00-06:00      215.313         63.435  tracking       15.91    0.70    0.70    0.70
    2027-05-07T15:00:00-06:00      238.257         54.981  tracking       15.91   30.48   30.48   30.48
    2027-05-07T16:00:00-06:00      253.470         44.462  tracking       44.06   30.48   30.48   30.48
    2027-05-07T17:00:00-06:00      264.852         33.158  tracking       44.06   56.63   56.63   56.63
    2027-05-07T18:00:00-06:00      274.517         21.660  backtracking   44.06   56.63   56.63   24.57
    2027-05-07T19:00:00-06:00      283.629         10.335  backtracking   20.35   20.35   18.98    4.92
    2027-05-07T20:00:00-06:00      292.956         -0.095  stowed          0.00    0.00    0.00    0.00
    2027-05-07T21:00:00-06:00      303.136        -10.856  stowed          0.00    0.00    0.00    0.00
    2027-05-07T22:00:00-06:00      314.759        -19.821  stowed          0.00    0.00    0.00    0.00
    2027-05-07T23:00:00-06:00      328.307        -26.997  stowed          0.00    0.00    0.00    0.00
    """
  with_tool(() => {
    expect run_survey(linked, "--from 2027-05-07 --to 2027-05-07 --step 1h --deadband 18")
      == CommandResult { stdout: "{expected}\n" }
  })
}

test "with --drive, a drive waits as it does in its column of the whole survey" with scenarios {
  expected = """
    time                       sun_azimuth  sun_elevation   angle  mark          drive
    2027-05-07T00:00:00-06:00      343.785        -31.939    0.00  stowed        free
    2027-05-07T01:00:00-06:00        0.771        -33.484    0.00  stowed        free
    2027-05-07T02:00:00-06:00       17.680        -31.616    0.00  stowed        free
    2027-05-07T03:00:00-06:00       33.119        -26.643    0.00  stowed        free
    2027-05-07T04:00:00-06:00       46.494        -19.239    0.00  stowed        free
    2027-05-07T05:00:00-06:00       57.963        -10.110    0.00  stowed        free
    2027-05-07T06:00:00-06:00       68.034          0.630    0.00  backtracking  free
    2027-05-07T07:00:00-06:00       77.305         11.261    0.00  backtracking  free
    2027-05-07T08:00:00-06:00       86.421         22.633  -27.82  backtracking  free
    2027-05-07T09:00:00-06:00       96.174         34.143  -55.57  tracking      free
    2027-05-07T10:00:00-06:00      107.781         45.416  -55.57  tracking      free
    2027-05-07T11:00:00-06:00      123.484         55.828  -29.22  tracking      free
    2027-05-07T12:00:00-06:00      147.335         64.000  -29.22  tracking      free
    2027-05-07T13:00:00-06:00      181.677         67.171    0.70  tracking      free
    2027-05-07T14:00:00-06:00      215.313         63.435    0.70  tracking      free
    2027-05-07T15:00:00-06:00      238.257         54.981   30.48  tracking      free
    2027-05-07T16:00:00-06:00      253.470         44.462   30.48  tracking      free
    2027-05-07T17:00:00-06:00      264.852         33.158   56.63  tracking      free
    2027-05-07T18:00:00-06:00      274.517         21.660   56.63  backtracking  free
    2027-05-07T19:00:00-06:00      283.629         10.335   20.35  backtracking  free
    2027-05-07T20:00:00-06:00      292.956         -0.095    0.00  stowed        free
    2027-05-07T21:00:00-06:00      303.136        -10.856    0.00  stowed        free
    2027-05-07T22:00:00-06:00      314.759        -19.821    0.00  stowed        free
    2027-05-07T23:00:00-06:00      328.307        -26.997    0.00  stowed        free
    """
  with_tool(() => {
    expect run_survey(
      linked,
      "--from 2027-05-07 --to 2027-05-07 --step 1h --drive A2 --deadband 18",
    ) == CommandResult { stdout: "{expected}\n" }
  })
}

test "a move that shade forces is large enough to let the motor rest" with scenarios {
  with_tool(() => {
    starts = read_table(run_command("{hillside} --step 1m --deadband 5")).moves()[1..]
    evening = starts.filter(line => line >= "2027-06-21T18:48")
    expect evening[0].starts_with("2027-06-21T18:48") and evening[0].contains(" 52.14 ")
    expect evening[1].starts_with("2027-06-21T18:53")
    expect starts.size == 51
  })
}

test "a move that shade forces ends where the row lies parallel to the ground" with scenarios {
  expected = """
    2027-06-21T00:00:00-06:00      344.169        -25.166    0.00  stowed        free
    2027-06-21T06:15:00-06:00       64.589          6.396    5.00  backtracking  free
    2027-06-21T07:00:00-06:00       71.203         14.336   -9.90  backtracking  free
    2027-06-21T07:45:00-06:00       77.632         22.639  -27.12  backtracking  free
    2027-06-21T08:15:00-06:00       81.944         28.304  -54.89  backtracking  free
    2027-06-21T10:00:00-06:00       99.035         48.397  -41.13  tracking      free
    2027-06-21T11:00:00-06:00      113.039         59.474  -28.31  tracking      free
    2027-06-21T12:00:00-06:00      136.321         69.021  -14.70  tracking      free
    2027-06-21T13:00:00-06:00      177.907         73.693   -0.61  tracking      free
    2027-06-21T14:00:00-06:00      220.927         69.684   13.51  tracking      free
    2027-06-21T15:00:00-06:00      245.455         60.375   27.17  tracking      free
    2027-06-21T16:00:00-06:00      259.958         49.368   40.07  tracking      free
    2027-06-21T17:00:00-06:00      270.495         37.895   52.13  tracking      free
    2027-06-21T19:00:00-06:00      288.059         15.266   33.64  backtracking  free
    2027-06-21T19:30:00-06:00      292.415          9.888   18.23  backtracking  free
    2027-06-21T20:15:00-06:00      299.229          2.294    5.00  backtracking  free
    2027-06-21T20:45:00-06:00      304.050         -2.896    0.00  stowed        free
    """
  with_tool(() => {
    expect read_table(run_command("{hillside} --step 15m --deadband 12")).moves().join("\n")
      == expected
  })
}

test "a move that shade forces ends at a stop that comes before the ground's slope" with scenarios {
  expected = """
    2027-06-21T00:00:00-06:00      344.169        -25.166   15.00  stowed        pinned
    2027-06-21T15:20:00-06:00      250.988         56.806   31.56  tracking      free
    2027-06-21T16:40:00-06:00      267.235         41.735   48.20  tracking      free
    2027-06-21T19:00:00-06:00      288.059         15.266   30.64  backtracking  free
    2027-06-21T19:40:00-06:00      293.894          8.139   15.00  backtracking  pinned
    """
  with_tool(() => {
    expect read_table(run_command("{hillside} --min-angle 15 --step 20m --deadband 15"))
        .moves()
        .join("\n")
      == expected
  })
}

test "in a survey, a move that shade forces ends at the first slope of the drive's own gaps"
    with scenarios {
  expected = """
    2027-03-20T00:00:00-06:00      334.213        -47.536  stowed          0.00    0.00    0.00    0.00
    2027-03-20T07:20:00-06:00       91.972          2.455  backtracking    1.56    1.56    0.00    0.00
    2027-03-20T07:40:00-06:00       95.183          6.165  backtracking    1.56    4.67    4.67    0.00
    2027-03-20T08:00:00-06:00       98.441          9.939  backtracking    1.56    4.67    4.67  -16.44
    2027-03-20T08:20:00-06:00      101.775         13.704  backtracking  -19.30  -10.63  -10.63  -16.44
    2027-03-20T08:40:00-06:00      105.218         17.432  backtracking  -19.30  -10.63  -10.63  -36.12
    2027-03-20T09:00:00-06:00      108.805         21.103  backtracking  -41.93  -28.36  -28.36  -60.00
    2027-03-20T09:20:00-06:00      112.572         24.698  backtracking  -60.00  -46.22  -46.22  -60.00
    2027-03-20T10:40:00-06:00      130.308         37.829  tracking      -43.68  -46.22  -46.22  -43.68
    2027-03-20T11:40:00-06:00      147.677         45.432  tracking      -27.12  -27.12  -27.12  -27.12
    2027-03-20T12:40:00-06:00      169.071         49.727  tracking       -8.88   -8.88   -8.88   -8.88
    2027-03-20T13:40:00-06:00      192.337         49.601  tracking       10.03   10.03   10.03   10.03
    2027-03-20T14:40:00-06:00      213.540         45.092  tracking       28.17   28.17   28.17   28.17
    2027-03-20T15:40:00-06:00      230.690         37.353  tracking       44.59   44.59   44.59   44.59
    2027-03-20T17:00:00-06:00      248.236         24.132  backtracking   60.00   60.00   60.00   23.83
    2027-03-20T17:40:00-06:00      255.541         16.849  backtracking   38.28   38.28   38.12    2.08
    2027-03-20T18:00:00-06:00      258.970         13.118  backtracking   12.51   12.51   11.61    2.08
    2027-03-20T18:40:00-06:00      265.551          5.589  backtracking   12.51   12.51    4.67   -3.85
    2027-03-20T19:00:00-06:00      268.765          1.911  backtracking    1.56    4.67    0.49   -3.85
    2027-03-20T19:20:00-06:00      271.968         -2.241  stowed          0.00    0.00    0.00    0.00
    """
  with_tool(() => {
    expect read_table(run_survey(linked, "--step 20m --deadband 15")).moves().join("\n") == expected
  })
}

test "moves that shade forces take a drive of two rows from one of its slopes to the next"
    with scenarios {
  expected = """
    2027-06-21T00:00:00-06:00      344.169        -25.166    0.00  stowed        free
    2027-06-21T06:20:00-06:00       65.340          7.253  -10.50  backtracking  free
    2027-06-21T07:00:00-06:00       71.203         14.336  -25.07  backtracking  free
    2027-06-21T07:40:00-06:00       76.919         21.704  -51.67  backtracking  free
    2027-06-21T10:00:00-06:00       99.035         48.397  -41.13  tracking      free
    2027-06-21T11:00:00-06:00      113.039         59.474  -28.31  tracking      free
    2027-06-21T12:00:00-06:00      136.321         69.021  -14.70  tracking      free
    2027-06-21T13:00:00-06:00      177.907         73.693   -0.61  tracking      free
    2027-06-21T14:00:00-06:00      220.927         69.684   13.51  tracking      free
    2027-06-21T15:00:00-06:00      245.455         60.375   27.17  tracking      free
    2027-06-21T16:00:00-06:00      259.958         49.368   40.07  tracking      free
    2027-06-21T17:00:00-06:00      270.495         37.895   52.13  tracking      free
    2027-06-21T18:00:00-06:00      279.484         26.431   39.17  backtracking  free
    2027-06-21T18:20:00-06:00      282.349         22.663   27.39  backtracking  free
    2027-06-21T18:40:00-06:00      285.200         18.938    9.41  backtracking  free
    2027-06-21T19:20:00-06:00      290.951         11.661    0.49  backtracking  free
    2027-06-21T20:00:00-06:00      296.910          4.730   -3.85  backtracking  free
    2027-06-21T20:20:00-06:00      300.015          1.523    2.27  backtracking  free
    2027-06-21T20:40:00-06:00      303.228         -2.096    0.00  stowed        free
    """
  changes = "--from 2027-06-21 --to 2027-06-21 --step 20m --drive B --deadband 10"
  with_tool(() => {
    expect read_table(run_survey(linked, changes)).moves().join("\n") == expected
  })
}

test "a row that can't lie parallel to the ground shades on its stop, and says so" with scenarios {
  changes = "--slope-across 0 --spacing 4 --min-angle 20 --max-angle 80 --step 70m --deadband 15"
  expected = """
    time                       sun_azimuth  sun_elevation   angle  mark          drive
    2027-06-21T00:00:00-06:00      344.169        -25.166   20.00  stowed        pinned
    2027-06-21T01:10:00-06:00        1.939        -26.800   20.00  stowed        pinned
    2027-06-21T02:20:00-06:00       19.516        -24.285   20.00  stowed        pinned
    2027-06-21T03:30:00-06:00       35.393        -18.064   20.00  stowed        pinned
    2027-06-21T04:40:00-06:00       49.037         -9.014   20.00  stowed        pinned
    2027-06-21T05:50:00-06:00       60.751          2.275   20.00  backtracking  shading
    2027-06-21T07:00:00-06:00       71.203         14.336   20.00  backtracking  pinned
    2027-06-21T08:10:00-06:00       81.219         27.355   20.00  backtracking  pinned
    2027-06-21T09:20:00-06:00       91.911         40.751   20.00  tracking      pinned
    2027-06-21T10:30:00-06:00      105.349         54.029   20.00  tracking      pinned
    2027-06-21T11:40:00-06:00      126.931         66.144   20.00  tracking      pinned
    2027-06-21T12:50:00-06:00      169.818         73.487   20.00  tracking      pinned
    2027-06-21T14:00:00-06:00      220.927         69.684   20.00  tracking      pinned
    2027-06-21T15:10:00-06:00      248.333         58.607   20.00  tracking      pinned
    2027-06-21T16:20:00-06:00      263.749         45.565   44.18  tracking      free
    2027-06-21T17:30:00-06:00      275.096         32.142   27.97  backtracking  free
    2027-06-21T18:40:00-06:00      285.200         18.938   20.00  backtracking  shading
    2027-06-21T19:50:00-06:00      295.392          6.417   20.00  backtracking  shading
    2027-06-21T21:00:00-06:00      306.567         -5.249   20.00  stowed        pinned
    2027-06-21T22:10:00-06:00      319.455        -15.093   20.00  stowed        pinned
    2027-06-21T23:20:00-06:00      334.538        -22.438   20.00  stowed        pinned
    """
  with_tool(() => {
    expect run_command("{hillside} {changes}") == CommandResult { stdout: "{expected}\n" }
  })
}
