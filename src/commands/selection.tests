// Choosing what to report, by PATH and by --since.
import server/scenarios { CommandResult, run_command }
import ../main { printed, with_archive }
import ./tables { eventful, hole_rows }

test "a PATH chooses the datasets at or below it, and is refused if there are none" with scenarios {
  with_archive(["roads/a=1; roadside=2;"], () => {
    expect run_command("timeline archive roads")
      == printed("roads/a\n  2027-01-01  first seen  v1: 1 line, 2 bytes")
    expect run_command("timeline archive roads roadside") == run_command("timeline archive")
    expect run_command("timeline archive roads rail") == CommandResult {
      exit_code: 2,
      stderr: "lifeof: no snapshot has a readable dataset at rail\n",
    }
  })
}

test "--since hides earlier events, but still judges by them" with scenarios {
  with_archive(eventful, () => {
    expect run_command("timeline archive a --since 2027-01-06")
      == printed("a\n  2027-01-06  returned    to v1 of 2027-01-01, in place of 2027-01-05/a")
    recent = run_command("digest archive --since 2027-01-06").stdout
    expect recent.contains("returned") and recent.contains("removed")
    expect not recent.contains("rewritten") and not recent.contains("marker")
    expect run_command("digest archive --since 9999-12-31").stdout.count("  none\n") == 3
  })
}

test "with --since, the JSON has a recent rename, and no dataset that has nothing recent"
    with scenarios {
  with_archive(["a=1; quiet=2;", "b<a quiet<quiet"], () => {
    expected = `{"datasets":[{"path":"b","events":[{"snapshot":"2027-01-02",`
      + `"through":"2027-01-02","path":"b","event":"renamed","previous_path":"a"}]}]}`
    expect run_command("timeline archive --since 2027-01-02 --json") == printed(expected)
  })
}

test "PATH, --since and --marker work together" with scenarios {
  days: List<Text> = [
    "roads/holes.csv={hole_rows} roads/lamps.csv=lamp;7; roadside.csv=tree;ash;",
    "roads/holes.csv={hole_rows}south,9; roads/lamps.csv=lamp;7; roadside.csv=tree;ash;",
    "roads/holes.csv={hole_rows} roadside.csv=tree;elm;",
  ]

  with_archive(days.map(day => "? DONE= roads/signs.csv=sign;stop; {day}"), () => {
    expected = """
      roads/holes.csv
        2027-01-03  returned    to v1 of 2027-01-01, in place of 2027-01-02/roads/holes.csv

      roads/lamps.csv
        2027-01-03  removed     the last copy is 2027-01-02/roads/lamps.csv
      """
    expect run_command("timeline archive roads --marker DONE --since 2027-01-03")
      == printed(expected)
  })
}

test "a PATH that's only the start of a folder's name is refused" with scenarios {
  with_archive(["roads/holes.csv={hole_rows}"], () => {
    expect run_command("digest archive road") == CommandResult {
      exit_code: 2,
      stderr: "lifeof: no snapshot has a readable dataset at road\n",
    }
  })
}
