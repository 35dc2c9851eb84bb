// What the commands do when no snapshot has its marker.
import json
import server/scenarios { CommandResult, run_command }
import ../main { fields_in, printed, rows_printed, with_archive }
import ../samples { Body }
import ./tables { longer_pay, pay }

test "an archive with no markers has no removals, unless the user vouches for it" with scenarios {
  with_archive(["? DONE= a=1; b=2;", "? DONE= b<b"], () => {
    cautious = run_command("timeline archive")
    expect cautious.exit_code == 0 and not cautious.stdout.contains("removed")
    expect cautious.stderr.contains("no snapshot is marked by a .complete file")
    for option in ["--marker DONE", "--assume-complete"] {
      trusting = run_command("timeline archive {option}")
      expect trusting.stdout.contains("2027-01-02  removed") and trusting.stderr == ""
    }
  })
}

test "the warning about markers says what altered history leaves out" with scenarios {
  days: List<Text> = [
    "? {longer_pay} count.csv=a,1",
    "? {pay} count.csv=a,10",
    "? {longer_pay} count.csv=a,10",
  ]

  (option, marker) = each(("", ".complete"), (" --marker DONE", "DONE"))
  with_archive(days, () => {
    expected = """
      2 datasets in 3 snapshots, 2027-01-01 to 2027-01-03

      Altered history
        none

      Failed collections
        2027-01-01 to 2027-01-03  the snapshot has no marker

      Not yet accounted for
        none
      """
    stderr = "lifeof: no snapshot is marked by a {marker} file, so altered history leaves out "
      + "removals, rows withdrawn from a file's end and lengthened last lines. "
      + "See --marker and --assume-complete\n"
    expect run_command("digest archive{option}") == CommandResult { ..printed(expected), stderr }
  })
}

// What a reader would call an alteration.
fn kind_of_alteration(before: Body, after: Body?) -> Text {
  later = after else return "remov"  // As in "removed" or "removals".
  if before.text.starts_with(later.text) { return "rows withdrawn from a file's end" }
  if later.text.starts_with(before.text) { "lengthened last lines" } else { "rewrites" }
}

test "the warning names each kind of alteration that's hidden for want of markers" with scenarios {
  before = each(Body.all)
  after = Body.all.get(each(0..=Body.all.size))  // The last choice is no file at all.
  second_day = if after is some(body) { "? z= a={body.text}" } else { "? z=" }
  with_archive(["? z= a={before.text}", second_day], () => {
    cautious = run_command("digest archive --json")
    trusting = run_command("digest archive --json --assume-complete")
    shown = fields_in(json.parse(cautious.stdout), "altered_history", ["event"])
    if shown != fields_in(json.parse(trusting.stdout), "altered_history", ["event"]) {
      expect cautious.stderr.contains(kind_of_alteration(before, after))
    }
  })
}

const nothing_finished = "lifeof: no snapshot is finished, so no rows can be compared. See --marker and --assume-complete\n"

test "rows needs a finished snapshot" with scenarios {
  with_archive(["? a.csv=id;1;2;", "? a.csv=id;2;1;"], () => {
    expect run_command("rows archive") == CommandResult { exit_code: 2, stderr: nothing_finished }
    expect run_command("rows archive --assume-complete")
      == rows_printed("1 dataset in 2 snapshots, 2027-01-01 to 2027-01-02", "none", "1")
  })
}

test "if no snapshot is finished, rows still names what it couldn't read" with scenarios {
  with_archive(["@2027-01-01.partial a!"], () => {
    stderr = "lifeof: 2027-01-01.partial/a: access is denied\n" + nothing_finished
    expect run_command("rows archive --assume-complete") == CommandResult { exit_code: 2, stderr }
  })
}
