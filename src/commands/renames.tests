// Following tables through renames, and paths that come back.
import server/scenarios { run_command }
import ../main { printed, rows_printed, unaccounted_for, with_archive }
import ./tables {
  altered_pay, altered_pay_rows, error_page, gift_rows, gifts, hole_rows, longer_pay, pay, pay_rows,
  potholes, stops,
}

test "a dataset keeps its versions through renames and a removal" with scenarios {
  days: List<Text> = ["a=1; z=", "?", "? b=1;", "b=1;2; z=", "z=", "c=1;2; z=", "z=", "c=1; z="]
  with_archive(days, () => {
    expected = """
      c
        2027-01-01  first seen  v1: 1 line, 2 bytes
        2027-01-02  missing     the snapshot is incomplete
        2027-01-03  renamed     from a to b
        2027-01-04  added       v2: +1 line, +2 bytes
        2027-01-05  removed     the last copy is 2027-01-04/b
        2027-01-06  reappeared  at c
        2027-01-06  renamed     from b to c
        2027-01-07  removed     the last copy is 2027-01-06/c
        2027-01-08  reappeared  at c
        2027-01-08  returned    to v1 of 2027-01-01, in place of 2027-01-06/c
      """
    for name in ["a", "b", "c"] {
      expect run_command("timeline archive {name}") == printed(expected)
    }
  })
}

test "a table that's renamed twice has one history, with or without markers" with scenarios {
  mark = each("", "? ")
  days: List<Text> = [
    "{mark}{gifts}",
    "? register.csv={gift_rows}",
    mark + each("new/gifts.csv={gift_rows}", "new/gifts.csv<<gifts.csv"),
  ]

  with_archive(days, () => {
    expected = """
      new/gifts.csv
        2027-01-01  first seen  v1: 2 lines, 19 bytes
        2027-01-02  renamed     from gifts.csv to register.csv
        2027-01-03  renamed     from register.csv to new/gifts.csv
      """
    expect run_command("timeline archive").stdout == "{expected}\n"
    expect unaccounted_for() == "  none\n"
  })
}

test "a table that's renamed and then renamed back has one history" with scenarios {
  away = "wards.csv={pay_rows}"
  with_archive([pay, away, away, longer_pay], () => {
    expected = """
      pay.csv
        2027-01-01  first seen  v1: 2 lines, 19 bytes
        2027-01-02  renamed     from pay.csv to wards.csv
        2027-01-04  renamed     from wards.csv to pay.csv
        2027-01-04  added       v2: +1 line, +9 bytes
      """
    expect run_command("timeline archive") == printed(expected)
  })
}

test "an error page at two paths doesn't hide a removal" with scenarios {
  days: List<Text> = [gifts, "? gifts.csv={error_page}", "? potholes.csv={error_page}", potholes]

  with_archive(days, () => {
    expected = """
      2 datasets in 4 snapshots, 2027-01-01 to 2027-01-04

      Altered history
        2027-01-02  rewritten   gifts.csv  v2: 1 line, 17 bytes; differs from 2027-01-01/gifts.csv at line 1 (unconfirmed)
        2027-01-04  removed     gifts.csv  the last copy is 2027-01-02/gifts.csv
        2027-01-04  rewritten   potholes.csv  v2: 2 lines, 19 bytes; differs from 2027-01-03/potholes.csv at line 1 (unconfirmed)

      Failed collections
        2027-01-02 to 2027-01-03  the snapshot has no marker

      Not yet accounted for
        none
      """
    expect run_command("digest archive") == printed(expected)
  })
}

test "tables that are renamed behind an error page keep their own rows" with scenarios {
  days: List<Text> = [
    "{gifts} {potholes} {pay}",
    "? gifts.csv={error_page} potholes.csv={error_page} {altered_pay}",
    "? register.csv={error_page} highways.csv={error_page} wages.csv={altered_pay_rows}",
    "register.csv={gift_rows} highways.csv={hole_rows} wages.csv={altered_pay_rows}",
  ]

  with_archive(days, () => {
    expected = """
      3 datasets in 4 snapshots, 2027-01-01 to 2027-01-04

      Lost rows
        2027-01-04  lost rows   wages.csv  1 changed, 0 gone, 0 new; compared with 2027-01-01/pay.csv
          was 2: north,900
          now 2: north,100

      Changes that lost no row: 0

      Failed collections
        2027-01-02 to 2027-01-03  the snapshot has no marker

      Not yet accounted for
        none
      """
    expect run_command("rows archive") == printed(expected)
  })
}

test "a table that comes back with a draft's figure has reappeared, rewritten" with scenarios {
  back = each(altered_pay, "pay.csv<draft.csv")
  with_archive([pay, "draft.csv={altered_pay_rows}", back], () => {
    expected = """
      2 datasets in 3 snapshots, 2027-01-01 to 2027-01-03

      Altered history
        2027-01-02  removed     pay.csv  the last copy is 2027-01-01/pay.csv
        2027-01-03  removed     draft.csv  the last copy is 2027-01-02/draft.csv
        2027-01-03  reappeared  pay.csv  at pay.csv
        2027-01-03  rewritten   pay.csv  v2: 2 lines, 19 bytes; differs from 2027-01-01/pay.csv at line 2

      Failed collections
        none

      Not yet accounted for
        none
      """
    expect run_command("digest archive") == printed(expected)
  })
}

test "a draft that leaves as a removed table comes back can still be renamed" with scenarios {
  back = "{altered_pay} wards.csv={altered_pay_rows}"
  with_archive([pay, "draft.csv={altered_pay_rows}", back], () => {
    expected = """
      pay.csv
        2027-01-01  first seen  v1: 2 lines, 19 bytes
        2027-01-02  removed     the last copy is 2027-01-01/pay.csv
        2027-01-03  reappeared  at pay.csv
        2027-01-03  rewritten   v2: 2 lines, 19 bytes; differs from 2027-01-01/pay.csv at line 2

      wards.csv
        2027-01-02  first seen  v1: 2 lines, 19 bytes
        2027-01-03  renamed     from draft.csv to wards.csv
      """
    expect run_command("timeline archive") == printed(expected)
  })
}

const north_only = "north.csv={pay_rows}"

test "a shorter table that leaves as another comes back is removed" with scenarios {
  with_archive(["{longer_pay} {north_only}", north_only, longer_pay], () => {
    expected = """
      north.csv
        2027-01-01  first seen  v1: 2 lines, 19 bytes
        2027-01-03  removed     the last copy is 2027-01-02/north.csv

      pay.csv
        2027-01-01  first seen  v1: 3 lines, 28 bytes
        2027-01-02  removed     the last copy is 2027-01-01/pay.csv
        2027-01-03  reappeared  at pay.csv
      """
    expect run_command("timeline archive") == printed(expected)
  })
}

test "a shorter table that's lacking as another comes back in an incomplete snapshot is missing"
    with scenarios {
  with_archive(["{longer_pay} {north_only}", north_only, "? {longer_pay}"], () => {
    expected = """
      2 datasets in 3 snapshots, 2027-01-01 to 2027-01-03

      Altered history
        2027-01-02  removed     pay.csv  the last copy is 2027-01-01/pay.csv
        2027-01-03  reappeared  pay.csv  at pay.csv

      Failed collections
        2027-01-03  the snapshot has no marker

      Not yet accounted for
        2027-01-03  missing     north.csv  the snapshot is incomplete
      """
    expect run_command("digest archive") == printed(expected)
  })
}

test "a table that reappears under another name, and then takes its old one, has one history"
    with scenarios {
  days: List<Text> = [pay, "", "wards.csv={pay_rows}", pay]
  with_archive(days.map(day => "{day} roads.csv=road;A1;"), () => {
    expected = """
      pay.csv
        2027-01-01  first seen  v1: 2 lines, 19 bytes
        2027-01-02  removed     the last copy is 2027-01-01/pay.csv
        2027-01-03  reappeared  at wards.csv
        2027-01-03  renamed     from pay.csv to wards.csv
        2027-01-04  renamed     from wards.csv to pay.csv
      """
    expect run_command("timeline archive pay.csv") == printed(expected)
  })
}

test "back at its old name, a table is compared with its latest version" with scenarios {
  days: List<Text> = [
    gifts,
    "",
    "register.csv={gift_rows}",
    "register.csv={gift_rows}clerk,900;",
    "",
    "gifts.csv=who,gift;mayor,10;",
  ]

  with_archive(days.map(day => "{day} {stops}"), () => {
    entries = """
      2027-01-02  removed     gifts.csv  the last copy is 2027-01-01/gifts.csv
      2027-01-03  reappeared  register.csv  at register.csv
      2027-01-05  removed     register.csv  the last copy is 2027-01-04/register.csv
      2027-01-06  reappeared  gifts.csv  at gifts.csv
      2027-01-06  lost rows   gifts.csv  1 changed, 1 gone, 0 new; compared with 2027-01-04/register.csv
        was 2: mayor,310
        now 2: mayor,10
        gone 3: clerk,900
      """
    expect run_command("rows archive")
      == rows_printed("2 datasets in 6 snapshots, 2027-01-01 to 2027-01-06", entries, "1")
  })
}

test "identical tables move by their files' names, and tables that swap contents are rewritten"
    with scenarios {
  days: List<Text> = [
    "a.csv={gift_rows} old/b.csv={gift_rows} x.csv=n;1; y.csv=n;2;",
    "c.csv={gift_rows} new/b.csv={gift_rows} x.csv=n;2; y.csv=n;1;",
  ]

  with_archive(days, () => {
    expected = """
      c.csv
        2027-01-01  first seen  v1: 2 lines, 19 bytes
        2027-01-02  renamed     from a.csv to c.csv

      new/b.csv
        2027-01-01  first seen  v1: 2 lines, 19 bytes
        2027-01-02  renamed     from old/b.csv to new/b.csv

      x.csv
        2027-01-01  first seen  v1: 2 lines, 4 bytes
        2027-01-02  rewritten   v2: 2 lines, 4 bytes; differs from 2027-01-01/x.csv at line 2

      y.csv
        2027-01-01  first seen  v1: 2 lines, 4 bytes
        2027-01-02  rewritten   v2: 2 lines, 4 bytes; differs from 2027-01-01/y.csv at line 2
      """
    expect run_command("timeline archive") == printed(expected)
  })
}

test "a table that's rewritten at its old name can return at its other one" with scenarios {
  register = "register.csv={gift_rows}"
  days: List<Text> = [gifts, "", register, "gifts.csv=who,gift;mayor,10;", register]
  with_archive(days.map(day => "{day} {stops}"), () => {
    expected = """
      register.csv
        2027-01-01  first seen  v1: 2 lines, 19 bytes
        2027-01-02  removed     the last copy is 2027-01-01/gifts.csv
        2027-01-03  reappeared  at register.csv
        2027-01-03  renamed     from gifts.csv to register.csv
        2027-01-04  renamed     from register.csv to gifts.csv
        2027-01-04  rewritten   v2: 2 lines, 18 bytes; differs from 2027-01-03/register.csv at line 2
        2027-01-05  renamed     from gifts.csv to register.csv
        2027-01-05  returned    to v1 of 2027-01-01, in place of 2027-01-04/gifts.csv
      """
    expect run_command("timeline archive gifts.csv") == printed(expected)
  })
}

test "an old name takes its table back from a copy that's still there" with scenarios {
  register = "register.csv={gift_rows}"
  days: List<Text> = [gifts, "", register, "gifts.csv=who,gift;mayor,10; {register}"]
  with_archive(days.map(day => "{day} {stops}"), () => {
    expected = """
      gifts.csv
        2027-01-01  first seen  v1: 2 lines, 19 bytes
        2027-01-02  removed     the last copy is 2027-01-01/gifts.csv
        2027-01-04  reappeared  at gifts.csv
        2027-01-04  rewritten   v2: 2 lines, 18 bytes; differs from 2027-01-01/gifts.csv at line 2

      register.csv
        2027-01-03  first seen  v1: 2 lines, 19 bytes
      """
    expect run_command("timeline archive gifts.csv register.csv") == printed(expected)
  })
}
