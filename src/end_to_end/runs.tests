// The sites and surveys that the tests of the whole program start from, and ways to run them.
import server/scenarios { CommandResult, run_command, write_file }

// A test changes any of these options by giving it again, since the last value is the one used.
const colorado = "--latitude 39.74 --longitude -105.18 --zone America/Denver --azimuth 180 "
  + "--slope-along 2 --width 2.2 --min-angle -60 --max-angle 60"

// README.md's first example.
pub const hillside =
  colorado + " --slope-across 5 --spacing 5.5 --from 2027-06-21 --to 2027-06-21 --step 3h"

pub const surveyed = colorado + " --survey rows.csv --from 2027-03-20 --to 2027-03-20 --step 90m"

pub const survey_heading = "drive,position,height\n"

// Five rows, each with its own drive.
pub const rolling =
  survey_heading + "A1,0,101.2\nA2,5.5,101.05\nA3,11,100.6\nA4,16.8,100.55\nA5,22,100.9\n"

// The same rows, with the last two on one drive.
pub const linked =
  survey_heading + "A1,0,101.2\nA2,5.5,101.05\nA3,11,100.6\nB,16.8,100.55\nB,22,100.9\n"

pub fn run_survey(contents: Str, changes: Str = "") -> CommandResult {
  write_file("rows.csv", contents)
  run_command("{surveyed} {changes}")
}

pub fn refused(message: Str) -> CommandResult {
  CommandResult { exit_code: 2, stderr: "backtrack: {message}\n" }
}

pub fn warning_for(line_number: Int) -> Text {
  "backtrack: line {line_number} of the survey has no line break, so the file may be cut short\n"
}
