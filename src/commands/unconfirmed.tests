// The label on events that may be the work of a failed download.
import server/scenarios { run_command }
import ../main { printed, with_archive }
import ./tables { altered_pay, error_page, gift_rows, gifts, pay, potholes, stops }

const behind_an_outage: List<Text> = [
  "{gifts} {pay} {potholes} {stops}",
  "? gifts.csv={error_page} {altered_pay} {potholes} stops.csv={error_page}",
  "{gifts}clerk,900; {altered_pay} potholes.csv=ward,holes;north,2; {stops}",
]

test "a rewrite or a return is unconfirmed unless finished snapshots hold both versions"
    with scenarios {
  with_archive(behind_an_outage, () => {
    expected = """
      gifts.csv
        2027-01-01  first seen  v1: 2 lines, 19 bytes
        2027-01-02  rewritten   v2: 1 line, 17 bytes; differs from 2027-01-01/gifts.csv at line 1 (unconfirmed)
        2027-01-03  rewritten   v3: 3 lines, 29 bytes; differs from 2027-01-02/gifts.csv at line 1 (unconfirmed)

      pay.csv
        2027-01-01  first seen  v1: 2 lines, 19 bytes
        2027-01-02  rewritten   v2: 2 lines, 19 bytes; differs from 2027-01-01/pay.csv at line 2

      potholes.csv
        2027-01-01  first seen  v1: 2 lines, 19 bytes
        2027-01-03  rewritten   v2: 2 lines, 19 bytes; differs from 2027-01-02/potholes.csv at line 2

      stops.csv
        2027-01-01  first seen  v1: 2 lines, 5 bytes
        2027-01-02  rewritten   v2: 1 line, 17 bytes; differs from 2027-01-01/stops.csv at line 1 (unconfirmed)
        2027-01-03  returned    to v1 of 2027-01-01, in place of 2027-01-02/stops.csv (unconfirmed)
      """
    expect run_command("timeline archive") == printed(expected)
  })
}

test "in JSON, only an unconfirmed change has the field unconfirmed, and has it last"
    with scenarios {
  with_archive(behind_an_outage, () => {
    exported = run_command("{each("timeline", "digest")} archive --json --since 2027-01-03").stdout
    expect exported.contains(`"2027-01-02/gifts.csv","first_changed_line":1,"unconfirmed":true}`)
    expect exported.contains(`"2027-01-02/stops.csv","unconfirmed":true}`)
    expect exported.count("unconfirmed") == 2
  })
}

const with_a_broken_download: List<Text> = [
  "gifts-0101.csv={gift_rows} {pay}",
  "? gifts-0102.csv=who,gift;may {pay}",
  "gifts-0103.csv={gift_rows}",
]

test "a removal is unconfirmed if no finished snapshot holds its dataset" with scenarios {
  with_archive(with_a_broken_download, () => {
    expected = """
      3 datasets in 3 snapshots, 2027-01-01 to 2027-01-03

      Lost rows
        2027-01-03  removed     gifts-0102.csv  the last copy is 2027-01-02/gifts-0102.csv (unconfirmed)
        2027-01-03  removed     pay.csv  the last copy is 2027-01-02/pay.csv

      Changes that lost no row: 0

      Failed collections
        2027-01-02  the snapshot has no marker

      Not yet accounted for
        none
      """
    expect run_command("rows archive") == printed(expected)
  })
}

test "the JSON labels an unconfirmed removal, whatever --since leaves out" with scenarios {
  with_archive(with_a_broken_download, () => {
    start = `{"snapshot":"2027-01-03","through":"2027-01-03","path":`
    removals = start
      + `"gifts-0102.csv","event":"removed","previous_copy":"2027-01-02/gifts-0102.csv",`
      + `"unconfirmed":true},`
      + start
      + `"pay.csv","event":"removed","previous_copy":"2027-01-02/pay.csv"}],`
    rest = `"failed_collections":[],"not_accounted_for":[]}`
    expect run_command("digest archive --since 2027-01-03 --json")
      == printed(`{"altered_history":[` + removals + rest)
    expect run_command("rows archive --since 2027-01-03 --json")
      == printed(`{"lost_rows":[` + removals + `"changes_without_loss":0,` + rest)
  })
}

test "a later finished snapshot confirms a removal, even one that can't all be read"
    with scenarios {
  (last_day, label) = each(("? a=2", " (unconfirmed)"), ("a=2 b!", ""))
  with_archive(["? a=1", stops, last_day], () => {
    expect run_command("digest archive").stdout.contains("the last copy is 2027-01-01/a{label}\n")
  })
}
