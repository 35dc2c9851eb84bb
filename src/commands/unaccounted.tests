// What the digest lists as "not yet accounted for".
import server/scenarios { run_command, write_file }
import ../main { printed, unaccounted_for, with_archive }
import ./tables { hole_rows }

const wards = "a.csv={hole_rows}"
const both_tables = "{wards} b.csv=name;mayor;"

test "a table that comes back unchanged is accounted for, with no event" with scenarios {
  with_archive([both_tables, "? b.csv=name;mayor;", both_tables, both_tables], () => {
    digested = """
      2 datasets in 4 snapshots, 2027-01-01 to 2027-01-04

      Altered history
        none

      Failed collections
        2027-01-02  the snapshot has no marker

      Not yet accounted for
        none
      """
    expect run_command("digest archive") == printed(digested)
    expect run_command("digest archive --json").stdout.ends_with(`"not_accounted_for":[]}` + "\n")

    told = """
      a.csv
        2027-01-01  first seen  v1: 2 lines, 19 bytes
        2027-01-02  missing     the snapshot is incomplete
      """
    expect run_command("timeline archive a.csv") == printed(told)
  })
}

test "a good copy accounts for a table that was cut short or unreadable" with scenarios {
  with_archive([wards, each("? a.csv=ward,ho", "a.csv!"), each("", "? ") + wards], () => {
    expect unaccounted_for() == "  none\n"
  })
}

test "a retry on the same day accounts for what the first attempt lacked" with scenarios {
  with_archive([both_tables, both_tables], () => {
    write_file("archive/2027-01-02.partial/a.csv", "ward,ho")
    expected = """
      2 datasets in 3 snapshots, 2027-01-01 to 2027-01-02

      Altered history
        none

      Failed collections
        2027-01-02.partial  the snapshot is named as unfinished

      Not yet accounted for
        none
      """
    expect run_command("digest archive") == printed(expected)
  })
}

test "an unfinished snapshot accounts for the tables that it holds, unless they're cut short"
    with scenarios {
  with_archive(["{both_tables} c.csv=stop;12;", "? .log=", "? {wards} c.csv=sto"], () => {
    expected = """
      3 datasets in 3 snapshots, 2027-01-01 to 2027-01-03

      Altered history
        none

      Failed collections
        2027-01-02 to 2027-01-03  the snapshot has no marker

      Not yet accounted for
        2027-01-02  missing     b.csv  the snapshot is incomplete (through 2027-01-03)
        2027-01-03  cut short   c.csv  the snapshot is unfinished, and has just the start of v1
      """
    expect run_command("digest archive") == printed(expected)
  })
}

test "a table that goes missing again is listed by its latest absence" with scenarios {
  with_archive([both_tables, "? .log=", both_tables, "? b.csv=name;mayor;"], () => {
    expect unaccounted_for() == "  2027-01-04  missing     a.csv  the snapshot is incomplete\n"
  })
}

test "a removal accounts for a table that was missing" with scenarios {
  with_archive([both_tables, "? .log=", wards], () => {
    expect run_command("digest archive").stdout
      .contains("  2027-01-03  removed     b.csv  the last copy is 2027-01-01/b.csv\n")
    expect unaccounted_for() == "  none\n"
  })
}

test "a table that's unreadable is unaccounted for, though it's new or was removed" with scenarios {
  with_archive([each(wards, both_tables), wards, "{wards} b.csv!", "{wards} b.csv!"], () => {
    expect unaccounted_for()
      == "  2027-01-03  unreadable  b.csv  its contents are unknown (through 2027-01-04)\n"
    expect run_command("digest archive a.csv").stdout.ends_with("accounted for\n  none\n")
  })
}

test "--since doesn't hide a table that's still missing" with scenarios {
  with_archive([both_tables, "? .log=", "? {wards}"], () => {
    expected = `{"altered_history":[],"failed_collections":[],"not_accounted_for":[`
      + `{"snapshot":"2027-01-02","through":"2027-01-03","path":"b.csv","event":"missing"}]}`
    expect run_command("digest archive --since 2027-01-09 --json") == printed(expected)
  })
}
