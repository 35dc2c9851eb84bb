// How the timeline and the digest class each change to a table.
import server/scenarios { run_command }
import ../main { printed, with_archive }
import ./tables { eventful }

test "the timeline tells additions from rewrites, returns, removals and failed collections"
    with scenarios {
  with_archive(eventful, () => {
    expected = """
      a
        2027-01-01  first seen  v1: 2 lines, 8 bytes
        2027-01-02  added       v2: +1 line, +4 bytes
        2027-01-03  cut short   the snapshot is unfinished, and has just the start of v2
        2027-01-04  missing     the snapshot is incomplete
        2027-01-05  rewritten   v3: 3 lines, 12 bytes; differs from 2027-01-02/a at line 2
        2027-01-06  returned    to v1 of 2027-01-01, in place of 2027-01-05/a

      b
        2027-01-01  first seen  v1: 1 line, 2 bytes
        2027-01-03  missing     the snapshot is incomplete (through 2027-01-04)
        2027-01-06  removed     the last copy is 2027-01-05/b
      """
    expect run_command("timeline archive") == printed(expected)
  })
}

test "the digest has altered history and failed collections, but no plain addition" with scenarios {
  with_archive(eventful + ["a=x,1;y,2;z,4", "a=x,1;y,2;z,40;", ""], () => {
    expected = """
      2 datasets in 9 snapshots, 2027-01-01 to 2027-01-09

      Altered history
        2027-01-05  rewritten   a  v3: 3 lines, 12 bytes; differs from 2027-01-02/a at line 2
        2027-01-06  returned    a  to v1 of 2027-01-01, in place of 2027-01-05/a
        2027-01-06  removed     b  the last copy is 2027-01-05/b
        2027-01-08  added       a  v5: +0 lines, +2 bytes, lengthening the last line of 2027-01-07/a

      Failed collections
        2027-01-03 to 2027-01-04  the snapshot has no marker
        2027-01-09  the snapshot is empty

      Not yet accounted for
        2027-01-09  missing     a  the snapshot is incomplete
      """
    expect run_command("digest archive") == printed(expected)
  })
}

test "the digest lists a lengthened last line, days with no snapshot and an empty one"
    with scenarios {
  with_archive(["count.csv=a,1", "@2027-01-04 count.csv=a,10;", "@2027-01-05"], () => {
    expected = """
      1 dataset in 3 snapshots, 2027-01-01 to 2027-01-05

      Altered history
        2027-01-04  added       count.csv  v2: +0 lines, +2 bytes, lengthening the last line of 2027-01-01/count.csv

      Failed collections
        2027-01-02 to 2027-01-03  there's no snapshot
        2027-01-05  the snapshot is empty

      Not yet accounted for
        2027-01-05  missing     count.csv  the snapshot is incomplete
      """
    expect run_command("digest archive") == printed(expected)
  })
}

test "a later finished copy confirms a return, but doesn't make an addition lengthen a line"
    with scenarios {
  with_archive(["? count.csv=a,1", "count.csv=a,10;", "? count.csv=a,1", "count.csv=a,1"], () => {
    expected = """
      count.csv
        2027-01-01  first seen  v1: 1 line, 3 bytes
        2027-01-02  added       v2: +0 lines, +2 bytes
        2027-01-03  cut short   the snapshot is unfinished, and has just the start of v2
        2027-01-04  returned    to v1 of 2027-01-01, in place of 2027-01-02/count.csv
      """
    expect run_command("timeline archive") == printed(expected)
  })
}
