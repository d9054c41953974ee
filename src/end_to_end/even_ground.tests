// Runs the whole program on even ground, and compares its tables.
import server/scenarios { CommandResult, run_command }
import ../main { with_tool }
import ./runs { hillside }

test "a summer day on a hillside in Colorado" with scenarios {
  expected = """
    time                       sun_azimuth  sun_elevation   angle  mark          drive
    2027-06-21T00:00:00-06:00      344.169        -25.166    0.00  stowed        free
    2027-06-21T03:00:00-06:00       28.855        -21.132    0.00  stowed        free
    2027-06-21T06:00:00-06:00       62.303          3.882   -0.84  backtracking  free
    2027-06-21T09:00:00-06:00       88.697         36.911  -53.13  tracking      free
    2027-06-21T12:00:00-06:00      136.321         69.021  -14.70  tracking      free
    2027-06-21T15:00:00-06:00      245.455         60.375   27.17  tracking      free
    2027-06-21T18:00:00-06:00      279.484         26.431   60.00  tracking      pinned
    2027-06-21T21:00:00-06:00      306.567         -5.249    0.00  stowed        free
    """
  with_tool(() => {
    expect run_command(hillside) == CommandResult { stdout: "{expected}\n" }
  })
}

test "the panels stay stowed through a polar night, and never stow under a midnight sun"
    with scenarios {
  svalbard = "{hillside} --latitude 78.2 --longitude 15.6 --zone Arctic/Longyearbyen --step 1h"
  with_tool(() => {
    expect run_command("{svalbard} --from 2027-12-21 --to 2027-12-21").stdout.count("stowed") == 24
    expect run_command(svalbard).stdout.count("tracking") == 24
  })
}
