// Waiting before a removal, with --removed-after.
import server/scenarios { run_command }
import ../main { printed, with_archive }
import ./tables { altered_pay, gift_rows, gifts, pay, pay_rows, stops }

test "by default, the first absence is a removal" with scenarios {
  with_archive(["{stops} {gifts}", stops, "{stops} {gifts}"], () => {
    expected = """
      2 datasets in 3 snapshots, 2027-01-01 to 2027-01-03

      Altered history
        2027-01-02  removed     gifts.csv  the last copy is 2027-01-01/gifts.csv
        2027-01-03  reappeared  gifts.csv  at gifts.csv

      Failed collections
        none

      Not yet accounted for
        none
      """
    expect run_command("digest archive" + each("", " --removed-after 1")) == printed(expected)
  })
}

test "a table is absent until it's removed, and one that's back sooner is counted afresh"
    with scenarios {
  all_three = "{stops} {gifts} {pay}"
  with_archive([all_three, stops, stops, "{stops} {pay}", stops, all_three], () => {
    expected = """
      gifts.csv
        2027-01-01  first seen  v1: 2 lines, 19 bytes
        2027-01-02  absent      not yet a removal (through 2027-01-03)
        2027-01-04  removed     the last copy is 2027-01-01/gifts.csv
        2027-01-06  reappeared  at gifts.csv

      pay.csv
        2027-01-01  first seen  v1: 2 lines, 19 bytes
        2027-01-02  absent      not yet a removal (through 2027-01-03)
        2027-01-05  absent      not yet a removal

      stops.csv
        2027-01-01  first seen  v1: 2 lines, 5 bytes
      """
    expect run_command("timeline archive --removed-after 3") == printed(expected)
  })
}

test "--removed-after counts snapshots, and not days" with scenarios {
  with_archive(
    ["@2027-01-01T0600 {stops} {gifts}", "@2027-01-02T0600 {stops}", "@2027-01-02T1800 {stops}"],
    () => {
      expected = """
        2 datasets in 3 snapshots, 2027-01-01T0600 to 2027-01-02T1800

        Altered history
          2027-01-02T1800  removed     gifts.csv  the last copy is 2027-01-01T0600/gifts.csv

        Failed collections
          none

        Not yet accounted for
          none
        """
      expect run_command("digest archive --removed-after 2") == printed(expected)
    },
  )
}

test "a failed collection doesn't bring a removal any nearer" with scenarios {
  with_archive(["{stops} {gifts}", "? {stops}", stops, "? {stops}", stops], () => {
    expected = """
      gifts.csv
        2027-01-01  first seen  v1: 2 lines, 19 bytes
        2027-01-02  missing     the snapshot is incomplete
        2027-01-03  absent      not yet a removal
        2027-01-04  missing     the snapshot is incomplete
        2027-01-05  removed     the last copy is 2027-01-01/gifts.csv
      """
    expect run_command("timeline archive gifts.csv --removed-after 2") == printed(expected)
  })
}

const slipping_away: List<Text> = [
  "{stops} {gifts} {pay} trees.csv=name;ash; fines.csv=mon,50;",
  "{stops} fines.csv=mon,50;",
  "{stops} {altered_pay} trees.csv=name;ash;",
]

test "an absence isn't altered history, but the rewrite that it ends in is" with scenarios {
  with_archive(slipping_away, () => {
    expected = """
      5 datasets in 3 snapshots, 2027-01-01 to 2027-01-03

      Altered history
        2027-01-03  removed     gifts.csv  the last copy is 2027-01-01/gifts.csv
        2027-01-03  rewritten   pay.csv  v2: 2 lines, 19 bytes; differs from 2027-01-01/pay.csv at line 2

      Failed collections
        none

      Not yet accounted for
        2027-01-03  absent      fines.csv  not yet a removal
      """
    expect run_command("digest archive --removed-after 2") == printed(expected)
  })
}

test "an absence loses no row, and --since goes by the day of the removal" with scenarios {
  with_archive(slipping_away, () => {
    expected = """
      5 datasets in 3 snapshots, 2027-01-01 to 2027-01-03

      Lost rows
        2027-01-03  removed     gifts.csv  the last copy is 2027-01-01/gifts.csv
        2027-01-03  lost rows   pay.csv  1 changed, 0 gone, 0 new; compared with 2027-01-01/pay.csv
          was 2: north,900
          now 2: north,100

      Changes that lost no row: 0

      Failed collections
        none

      Not yet accounted for
        2027-01-03  absent      fines.csv  not yet a removal
      """
    expect run_command("rows archive --removed-after 2 --since 2027-01-03") == printed(expected)
  })
}

test "a table that slips away and comes back altered is reported, whatever the wait"
    with scenarios {
  with_archive(slipping_away, () => {
    arguments = "archive pay.csv --removed-after {each(1, 2, 3, 1000)}"
    expect run_command("digest {arguments}").stdout.contains("2027-01-03  rewritten   pay.csv")
    expect run_command("rows {arguments}").stdout
      .contains("    was 2: north,900\n    now 2: north,100\n")
  })
}

test "an absent table that's back under another name was only renamed" with scenarios {
  wages = "{stops} wages.csv={pay_rows}"
  with_archive(["{stops} {gifts} {pay}", wages, "{wages} hospitality.csv={gift_rows}"], () => {
    expected = """
      hospitality.csv
        2027-01-01  first seen  v1: 2 lines, 19 bytes
        2027-01-02  absent      not yet a removal
        2027-01-03  renamed     from gifts.csv to hospitality.csv

      stops.csv
        2027-01-01  first seen  v1: 2 lines, 5 bytes

      wages.csv
        2027-01-01  first seen  v1: 2 lines, 19 bytes
        2027-01-02  renamed     from pay.csv to wages.csv
      """
    expect run_command("timeline archive --removed-after 2") == printed(expected)
  })
}

test "a table that's away before it takes its old name again is never removed" with scenarios {
  days: List<Text> = [gifts, "", "register.csv={gift_rows}", "", gifts, gifts]
  with_archive(days.map(day => "{day} {stops}"), () => {
    expected = """
      gifts.csv
        2027-01-01  first seen  v1: 2 lines, 19 bytes
        2027-01-02  absent      not yet a removal
        2027-01-03  renamed     from gifts.csv to register.csv
        2027-01-04  absent      not yet a removal
        2027-01-05  renamed     from register.csv to gifts.csv

      stops.csv
        2027-01-01  first seen  v1: 2 lines, 5 bytes
      """
    expect run_command("timeline archive --removed-after 2") == printed(expected)
  })
}

test "--since doesn't hide an absent table, however long the wait" with scenarios {
  with_archive(["{stops} {gifts}", stops, stops], () => {
    count = each("30", "030", "9223372036854775807", "9".repeat(40))
    expect run_command("digest archive --removed-after {count} --since 2027-01-09 --json")
      == printed(
        `{"altered_history":[],"failed_collections":[],"not_accounted_for":[`
          + `{"snapshot":"2027-01-02","through":"2027-01-03","path":"gifts.csv","event":"absent"}]}`
      )
  })
}

test "--removed-after takes only a whole number, 1 or more" with scenarios {
  with_archive([stops], () => {
    for command in ["timeline", "digest", "rows"] {
      for value in [" 0", " 00", " -1", " 1.5", " 1e3", " 2d", " two", "=", " --json", ""] {
        refused = run_command("{command} archive --removed-after{value}")
        expect refused.exit_code == 2 and refused.stdout == ""
        expect refused.stderr.lines()[0].contains("--removed-after")
      }
    }
  })
}
