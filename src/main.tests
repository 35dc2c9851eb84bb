// These tests run the real main on a simulated machine. sketches.tests explains the archives.
import json
import server/scenarios { CommandResult, main_host, run_command, write_file }
import ./commands/tables {
  altered_pay, altered_pay_rows, error_page, eventful, gift_rows, gifts, hole_rows, longer_pay, pay,
  pay_rows, potholes, stops,
}
import ./model
import ./samples { Body, Churn, Days, Wait }
import ./sketches

fn with_archive(days: [Text], scene: fn()) {
  scenarios.run(main, autostart: false, () => {
    main_host().run_function(() => sketches.build(days) catch e { panic("{e}") })
    scene()
  })
}

fn printed(lines: Str) -> CommandResult { CommandResult { stdout: "{lines}\n" } }

test "the timeline tells additions from rewrites, returns, removals and failed collections"
    with scenarios {
  with_archive(eventful, () => {
    expected = """
      a
        2027-01-01  first seen  v1: 2 lines, 8 bytes
        2027-01-02  added       v2: +1 line, +4 bytes
        2027-01-03  cut short   the snapshot is unfinished, and has just the start of v2
        2027-01-04  missing     the snapshot is incomplete
        2027-01-05  rewritten   v3: 3 lines, 12 bytes; differs from 2027-01-02/a at line 2
        2027-01-06  returned    to v1 of 2027-01-01, in place of 2027-01-05/a

      b
        2027-01-01  first seen  v1: 1 line, 2 bytes
        2027-01-03  missing     the snapshot is incomplete (through 2027-01-04)
        2027-01-06  removed     the last copy is 2027-01-05/b
      """
    expect run_command("timeline archive") == printed(expected)
  })
}

test "the digest has altered history and failed collections, but no plain addition" with scenarios {
  with_archive(eventful + ["a=x,1;y,2;z,4", "a=x,1;y,2;z,40;", ""], () => {
    expected = """
      2 datasets in 9 snapshots, 2027-01-01 to 2027-01-09

      Altered history
        2027-01-05  rewritten   a  v3: 3 lines, 12 bytes; differs from 2027-01-02/a at line 2
        2027-01-06  returned    a  to v1 of 2027-01-01, in place of 2027-01-05/a
        2027-01-06  removed     b  the last copy is 2027-01-05/b
        2027-01-08  added       a  v5: +0 lines, +2 bytes, lengthening the last line of 2027-01-07/a

      Failed collections
        2027-01-03 to 2027-01-04  the snapshot has no marker
        2027-01-09  the snapshot is empty

      Not yet accounted for
        2027-01-09  missing     a  the snapshot is incomplete
      """
    expect run_command("digest archive") == printed(expected)
  })
}

// The digest ends with this section, so this is all that it lists there.
fn unaccounted_for() -> Text {
  ran = run_command("digest archive")
  ran.stdout.cut_text("\nNot yet accounted for\n").1 else panic("the section is always printed")
}

const wards = "a.csv={hole_rows}"
const both_tables = "{wards} b.csv=name;mayor;"

test "a table that comes back unchanged is accounted for, with no event" with scenarios {
  with_archive([both_tables, "? b.csv=name;mayor;", both_tables, both_tables], () => {
    digested = """
      2 datasets in 4 snapshots, 2027-01-01 to 2027-01-04

      Altered history
        none

      Failed collections
        2027-01-02  the snapshot has no marker

      Not yet accounted for
        none
      """
    expect run_command("digest archive") == printed(digested)
    expect run_command("digest archive --json").stdout.ends_with(`"not_accounted_for":[]}` + "\n")

    told = """
      a.csv
        2027-01-01  first seen  v1: 2 lines, 19 bytes
        2027-01-02  missing     the snapshot is incomplete
      """
    expect run_command("timeline archive a.csv") == printed(told)
  })
}

test "a good copy accounts for a table that was cut short or unreadable" with scenarios {
  with_archive([wards, each("? a.csv=ward,ho", "a.csv!"), each("", "? ") + wards], () => {
    expect unaccounted_for() == "  none\n"
  })
}

test "a retry on the same day accounts for what the first attempt lacked" with scenarios {
  with_archive([both_tables, both_tables], () => {
    write_file("archive/2027-01-02.partial/a.csv", "ward,ho")
    expected = """
      2 datasets in 3 snapshots, 2027-01-01 to 2027-01-02

      Altered history
        none

      Failed collections
        2027-01-02.partial  the snapshot is named as unfinished

      Not yet accounted for
        none
      """
    expect run_command("digest archive") == printed(expected)
  })
}

test "an unfinished snapshot accounts for the tables that it holds, unless they're cut short"
    with scenarios {
  with_archive(["{both_tables} c.csv=stop;12;", "? .log=", "? {wards} c.csv=sto"], () => {
    expected = """
      3 datasets in 3 snapshots, 2027-01-01 to 2027-01-03

      Altered history
        none

      Failed collections
        2027-01-02 to 2027-01-03  the snapshot has no marker

      Not yet accounted for
        2027-01-02  missing     b.csv  the snapshot is incomplete (through 2027-01-03)
        2027-01-03  cut short   c.csv  the snapshot is unfinished, and has just the start of v1
      """
    expect run_command("digest archive") == printed(expected)
  })
}

test "a table that goes missing again is listed by its latest absence" with scenarios {
  with_archive([both_tables, "? .log=", both_tables, "? b.csv=name;mayor;"], () => {
    expect unaccounted_for() == "  2027-01-04  missing     a.csv  the snapshot is incomplete\n"
  })
}

test "a removal accounts for a table that was missing" with scenarios {
  with_archive([both_tables, "? .log=", wards], () => {
    expect run_command("digest archive").stdout
      .contains("  2027-01-03  removed     b.csv  the last copy is 2027-01-01/b.csv\n")
    expect unaccounted_for() == "  none\n"
  })
}

test "a table that's unreadable is unaccounted for, though it's new or was removed" with scenarios {
  with_archive([each(wards, both_tables), wards, "{wards} b.csv!", "{wards} b.csv!"], () => {
    expect unaccounted_for()
      == "  2027-01-03  unreadable  b.csv  its contents are unknown (through 2027-01-04)\n"
    expect run_command("digest archive a.csv").stdout.ends_with("accounted for\n  none\n")
  })
}

test "--since doesn't hide a table that's still missing" with scenarios {
  with_archive([both_tables, "? .log=", "? {wards}"], () => {
    expected = `{"altered_history":[],"failed_collections":[],"not_accounted_for":[`
      + `{"snapshot":"2027-01-02","through":"2027-01-03","path":"b.csv","event":"missing"}]}`
    expect run_command("digest archive --since 2027-01-09 --json") == printed(expected)
  })
}

test "--since hides earlier events, but still judges by them" with scenarios {
  with_archive(eventful, () => {
    expect run_command("timeline archive a --since 2027-01-06")
      == printed("a\n  2027-01-06  returned    to v1 of 2027-01-01, in place of 2027-01-05/a")
    recent = run_command("digest archive --since 2027-01-06").stdout
    expect recent.contains("returned") and recent.contains("removed")
    expect not recent.contains("rewritten") and not recent.contains("marker")
    expect run_command("digest archive --since 9999-12-31").stdout.count("  none\n") == 3
  })
}

test "a dataset keeps its versions through renames and a removal" with scenarios {
  days: List<Text> = ["a=1; z=", "?", "? b=1;", "b=1;2; z=", "z=", "c=1;2; z=", "z=", "c=1; z="]
  with_archive(days, () => {
    expected = """
      c
        2027-01-01  first seen  v1: 1 line, 2 bytes
        2027-01-02  missing     the snapshot is incomplete
        2027-01-03  renamed     from a to b
        2027-01-04  added       v2: +1 line, +2 bytes
        2027-01-05  removed     the last copy is 2027-01-04/b
        2027-01-06  reappeared  at c
        2027-01-06  renamed     from b to c
        2027-01-07  removed     the last copy is 2027-01-06/c
        2027-01-08  reappeared  at c
        2027-01-08  returned    to v1 of 2027-01-01, in place of 2027-01-06/c
      """
    for name in ["a", "b", "c"] {
      expect run_command("timeline archive {name}") == printed(expected)
    }
  })
}

test "a table that comes back with a draft's figure has reappeared, rewritten" with scenarios {
  back = each(altered_pay, "pay.csv<draft.csv")
  with_archive([pay, "draft.csv={altered_pay_rows}", back], () => {
    expected = """
      2 datasets in 3 snapshots, 2027-01-01 to 2027-01-03

      Altered history
        2027-01-02  removed     pay.csv  the last copy is 2027-01-01/pay.csv
        2027-01-03  removed     draft.csv  the last copy is 2027-01-02/draft.csv
        2027-01-03  reappeared  pay.csv  at pay.csv
        2027-01-03  rewritten   pay.csv  v2: 2 lines, 19 bytes; differs from 2027-01-01/pay.csv at line 2

      Failed collections
        none

      Not yet accounted for
        none
      """
    expect run_command("digest archive") == printed(expected)
  })
}

test "a draft that leaves as a removed table comes back can still be renamed" with scenarios {
  back = "{altered_pay} wards.csv={altered_pay_rows}"
  with_archive([pay, "draft.csv={altered_pay_rows}", back], () => {
    expected = """
      pay.csv
        2027-01-01  first seen  v1: 2 lines, 19 bytes
        2027-01-02  removed     the last copy is 2027-01-01/pay.csv
        2027-01-03  reappeared  at pay.csv
        2027-01-03  rewritten   v2: 2 lines, 19 bytes; differs from 2027-01-01/pay.csv at line 2

      wards.csv
        2027-01-02  first seen  v1: 2 lines, 19 bytes
        2027-01-03  renamed     from draft.csv to wards.csv
      """
    expect run_command("timeline archive") == printed(expected)
  })
}

const north_only = "north.csv={pay_rows}"

test "a shorter table that leaves as another comes back is removed" with scenarios {
  with_archive(["{longer_pay} {north_only}", north_only, longer_pay], () => {
    expected = """
      north.csv
        2027-01-01  first seen  v1: 2 lines, 19 bytes
        2027-01-03  removed     the last copy is 2027-01-02/north.csv

      pay.csv
        2027-01-01  first seen  v1: 3 lines, 28 bytes
        2027-01-02  removed     the last copy is 2027-01-01/pay.csv
        2027-01-03  reappeared  at pay.csv
      """
    expect run_command("timeline archive") == printed(expected)
  })
}

test "a shorter table that's lacking as another comes back in an incomplete snapshot is missing"
    with scenarios {
  with_archive(["{longer_pay} {north_only}", north_only, "? {longer_pay}"], () => {
    expected = """
      2 datasets in 3 snapshots, 2027-01-01 to 2027-01-03

      Altered history
        2027-01-02  removed     pay.csv  the last copy is 2027-01-01/pay.csv
        2027-01-03  reappeared  pay.csv  at pay.csv

      Failed collections
        2027-01-03  the snapshot has no marker

      Not yet accounted for
        2027-01-03  missing     north.csv  the snapshot is incomplete
      """
    expect run_command("digest archive") == printed(expected)
  })
}

test "a table that's renamed and then renamed back has one history" with scenarios {
  away = "wards.csv={pay_rows}"
  with_archive([pay, away, away, longer_pay], () => {
    expected = """
      pay.csv
        2027-01-01  first seen  v1: 2 lines, 19 bytes
        2027-01-02  renamed     from pay.csv to wards.csv
        2027-01-04  renamed     from wards.csv to pay.csv
        2027-01-04  added       v2: +1 line, +9 bytes
      """
    expect run_command("timeline archive") == printed(expected)
  })
}

test "a table that reappears under another name, and then takes its old one, has one history"
    with scenarios {
  days: List<Text> = [pay, "", "wards.csv={pay_rows}", pay]
  with_archive(days.map(day => "{day} roads.csv=road;A1;"), () => {
    expected = """
      pay.csv
        2027-01-01  first seen  v1: 2 lines, 19 bytes
        2027-01-02  removed     the last copy is 2027-01-01/pay.csv
        2027-01-03  reappeared  at wards.csv
        2027-01-03  renamed     from pay.csv to wards.csv
        2027-01-04  renamed     from wards.csv to pay.csv
      """
    expect run_command("timeline archive pay.csv") == printed(expected)
  })
}

test "the timeline and the digest come as JSON, with the evidence for each change" with scenarios {
  with_archive(eventful, () => {
    told = json.parse(run_command("timeline archive a --json").stdout)
    events = told.at("datasets").item(0).at("events")
    expect events.items().map(event => "{event.at("event").text()}")
      == ["first_seen", "added", "cut_short", "missing", "rewritten", "returned"]
    expect events.item(0).at("version").at("sha256").text()
      == "34d8d1f3f0ac10b451df684b5989b0ba3c56c815fccf1343d605ec2598baf57a"
    expect events.item(4).at("first_changed_line").int() == 2

    expected = `{"altered_history":[{"snapshot":"2027-01-06","through":"2027-01-06","path":"b",`
      + `"event":"removed","previous_copy":"2027-01-05/b"}],`
      + `"failed_collections":[{"from":"2027-01-03","through":"2027-01-04","fault":"unmarked"}],`
      + `"not_accounted_for":[]}`
    expect run_command("digest archive b --json") == printed(expected)
  })
}

test "each change in the JSON names the versions on both sides, and the earlier copy"
    with scenarios {
  with_archive(["a=x,1", "a=x,10;y;", "? a=x", "a=z;", "a=x,1"], () => {
    told = json.parse(run_command("timeline archive --json").stdout)
    events = told.at("datasets").item(0).at("events")
    outlines = events.items().map(event => {
      sides = ["previous_version", "version"].map(side => {
        ["number", "lines", "bytes"]
          .map(field => "{event.at(side).at(field).as_int() else 0}")
          .join(",")
      })

      "{event.at("event").text()} {sides.join(" to ")}"
    })

    expect outlines == [
      "first_seen 0,0,0 to 1,1,3",
      "added 1,1,3 to 2,2,7",
      "cut_short 2,2,7 to 0,0,0",
      "rewritten 2,2,7 to 3,1,2",
      "returned 3,1,2 to 1,1,3",
    ]

    expect [1, 2, 3, 4].map(at => "{events.item(at).at("previous_copy").text()}")
      == ["2027-01-01/a", "2027-01-02/a", "2027-01-02/a", "2027-01-04/a"]
    expect events.item(1).at("lengthens_last_line").bool()
  })
}

test "with --since, the JSON has a recent rename, and no dataset that has nothing recent"
    with scenarios {
  with_archive(["a=1; quiet=2;", "b<a quiet<quiet"], () => {
    expected = `{"datasets":[{"path":"b","events":[{"snapshot":"2027-01-02",`
      + `"through":"2027-01-02","path":"b","event":"renamed","previous_path":"a"}]}]}`
    expect run_command("timeline archive --since 2027-01-02 --json") == printed(expected)
  })
}

test "a PATH chooses the datasets at or below it, and is refused if there are none" with scenarios {
  with_archive(["roads/a=1; roadside=2;"], () => {
    expect run_command("timeline archive roads")
      == printed("roads/a\n  2027-01-01  first seen  v1: 1 line, 2 bytes")
    expect run_command("timeline archive roads roadside") == run_command("timeline archive")
    expect run_command("timeline archive roads rail") == CommandResult {
      exit_code: 2,
      stderr: "lifeof: no snapshot has a readable dataset at rail\n",
    }
  })
}

test "an archive with no markers has no removals, unless the user vouches for it" with scenarios {
  with_archive(["? DONE= a=1; b=2;", "? DONE= b<b"], () => {
    cautious = run_command("timeline archive")
    expect cautious.exit_code == 0 and not cautious.stdout.contains("removed")
    expect cautious.stderr.contains("no snapshot is marked by a .complete file")
    for option in ["--marker DONE", "--assume-complete"] {
      trusting = run_command("timeline archive {option}")
      expect trusting.stdout.contains("2027-01-02  removed") and trusting.stderr == ""
    }
  })
}

test "the warning about markers says what altered history leaves out" with scenarios {
  days: List<Text> = [
    "? {longer_pay} count.csv=a,1",
    "? {pay} count.csv=a,10",
    "? {longer_pay} count.csv=a,10",
  ]

  (option, marker) = each(("", ".complete"), (" --marker DONE", "DONE"))
  with_archive(days, () => {
    expected = """
      2 datasets in 3 snapshots, 2027-01-01 to 2027-01-03

      Altered history
        none

      Failed collections
        2027-01-01 to 2027-01-03  the snapshot has no marker

      Not yet accounted for
        none
      """
    stderr = "lifeof: no snapshot is marked by a {marker} file, so altered history leaves out "
      + "removals, rows withdrawn from a file's end and lengthened last lines. "
      + "See --marker and --assume-complete\n"
    expect run_command("digest archive{option}") == CommandResult { ..printed(expected), stderr }
  })
}

// What a reader would call an alteration.
fn kind_of_alteration(before: Body, after: Body?) -> Text {
  later = after else return "remov"  // As in "removed" or "removals".
  if before.text.starts_with(later.text) { return "rows withdrawn from a file's end" }
  if later.text.starts_with(before.text) { "lengthened last lines" } else { "rewrites" }
}

test "the warning names each kind of alteration that's hidden for want of markers" with scenarios {
  before = each(Body.all)
  after = Body.all.get(each(0..=Body.all.size))  // The last choice is no file at all.
  second_day = if after is some(body) { "? z= a={body.text}" } else { "? z=" }
  with_archive(["? z= a={before.text}", second_day], () => {
    cautious = run_command("digest archive --json")
    trusting = run_command("digest archive --json --assume-complete")
    shown = fields_in(json.parse(cautious.stdout), "altered_history", ["event"])
    if shown != fields_in(json.parse(trusting.stdout), "altered_history", ["event"]) {
      expect cautious.stderr.contains(kind_of_alteration(before, after))
    }
  })
}

test "what can't be read is named, and the report goes on" with scenarios {
  with_archive(["a=1;", "a!"], () => {
    ran = run_command("timeline archive")
    expect ran.exit_code == 1 and ran.stderr == "lifeof: 2027-01-02/a: access is denied\n"
    expect ran.stdout.ends_with("  2027-01-02  unreadable  its contents are unknown\n")
  })
}

test "a marker that can't be examined is named, and isn't taken for none" with scenarios {
  with_archive(["a=1; b=2;", "a<a"], () => {
    main_host().edit_disk(disk => disk.denied.push("archive/2027-01-02/.complete"))
    ran = run_command("digest archive")
    expect ran.stderr == "lifeof: 2027-01-02/.complete: access is denied\n" and ran.exit_code == 1
    expect ran.stdout.contains("  2027-01-02  the snapshot can't all be read\n")
  })
}

test "a file's name can't forge a line" with scenarios {
  with_archive([""], () => {
    write_file("archive/2027-01-01/a\n  2027-01-01  removed", "")
    expect run_command("timeline archive").stdout.lines().size == 2
  })
}

test "a file's name can't pass for an event by starting with spaces" with scenarios {
  with_archive([""], () => {
    write_file("archive/2027-01-01/  2027-01-01  removed", "")
    expect run_command("timeline archive").stdout.lines()[0] == `\x20 2027-01-01  removed`
  })
}

test "whatever a name starts with, only events are indented" with scenarios {
  with_archive([""], () => {
    starts = List.filled_by(127, code => Char(u8(code + 1))).filter(start => start is not '.' | '/')
    for start in starts { write_file("archive/2027-01-01/{start} name", "") }
    lines = run_command("timeline archive").stdout.lines().filter(line => not line.is_empty())
    expect lines.size == 2 * starts.size
    expect lines.count(line => line[0].is_space()) == starts.size
  })
}

test "a wrong command line or archive gives no report" with scenarios {
  with_archive([], () => {
    expect run_command("timeline nowhere")
      == CommandResult { exit_code: 2, stderr: "lifeof: nowhere: no such file or folder\n" }
    expect run_command("timeline archive") == CommandResult {
      exit_code: 2,
      stderr: "lifeof: the archive has no folders named like 2027-01-31\n",
    }

    refused = run_command("timeline archive --marker ../done")
    expect refused.exit_code == 2 and refused.stderr.contains("must be a file's name")
  })
}

// The report of `rows` on an archive in which no collection failed.
fn rows_printed(heading: Str, entries: Str, without_loss: Str) -> CommandResult {
  indented = entries.lines().map(line => "  {line}\n").join("")
  printed(
    "{heading}\n\nLost rows\n{indented}\nChanges that lost no row: {without_loss}\n\n"
      + "Failed collections\n  none\n\nNot yet accounted for\n  none"
  )
}

test "rows shows what was lost, and only counts additions, reshuffles and new line endings"
    with scenarios {
  days: List<Text> = [
    "{longer_pay}east,7; top.csv=id,n;2,b;1,a; log.csv=day;mon; dos.csv=id;1;2 count.csv=a,1",
    "pay.csv=ward,sum;west,5;north,100;south,40; top.csv=id,n;3,c;1,a;2,b; log.csv=day;mon;tue; count.csv=a,10",
  ]

  with_archive(days, () => {
    write_file("archive/2027-01-02/dos.csv", "\u{feff}id\r\n1\r\n\r\n2\r\n")
    entries = """
      2027-01-02  lost rows   count.csv  1 changed, 0 gone, 0 new; compared with 2027-01-01/count.csv
        was 1: a,1
        now 1: a,10
      2027-01-02  lost rows   pay.csv  1 changed, 1 gone, 1 new; compared with 2027-01-01/pay.csv
        was 2: north,900
        now 3: north,100
        gone 4: east,7
        new 2: west,5
      """
    expect run_command("rows archive")
      == rows_printed("5 datasets in 2 snapshots, 2027-01-01 to 2027-01-02", entries, "3")
  })
}

test "rows passes over unfinished snapshots, and dates a change to the finished copy"
    with scenarios {
  days: List<Text> = [
    "a.csv={pay_rows} b.csv=id,n;1,a; c.csv=stop,n;x,1;",
    "? a.csv=<h1>503</h1>; b.csv=id,n;1,a;2, c.csv=stop,n;x,2;",
    "a.csv={pay_rows}south,40; b.csv=id,n;3,c;1,a;2,b; c.csv=stop,n;x,2;",
    "? a.csv=ward,sum;nor b.csv=<h1>503</h1>; c.csv=stop,n;x,2;",
  ]

  with_archive(days, () => {
    expected = """
      3 datasets in 4 snapshots, 2027-01-01 to 2027-01-04

      Lost rows
        2027-01-03  lost rows   c.csv  1 changed, 0 gone, 0 new; compared with 2027-01-01/c.csv
          was 2: x,1
          now 2: x,2

      Changes that lost no row: 2

      Failed collections
        2027-01-04  the snapshot has no marker

      Not yet accounted for
        2027-01-04  cut short   a.csv  the snapshot is unfinished, and has just the start of v3
      """
    expect run_command("rows archive --since 2027-01-03") == printed(expected)
  })
}

test "rows follows a table through a rename and a removal" with scenarios {
  days: List<Text> = [
    "old.csv={pay_rows} z.csv=n;1;",
    "{longer_pay} z.csv=n;2;",
    "z.csv=n;3;",
    "{pay} z.csv=n;3;4;",
  ]

  with_archive(days, () => {
    entries = """
      2027-01-03  removed     pay.csv  the last copy is 2027-01-02/pay.csv
      2027-01-04  reappeared  pay.csv  at pay.csv
      2027-01-04  lost rows   pay.csv  0 changed, 1 gone, 0 new; compared with 2027-01-02/pay.csv
        gone 3: south,40
      """
    expect run_command("rows archive old.csv")
      == rows_printed("1 dataset in 4 snapshots, 2027-01-01 to 2027-01-04", entries, "1")
  })
}

test "rows shows ten items, cuts a long row, and doesn't compare what isn't text" with scenarios {
  eleven = List.filled_by(11, index => "{index + 1},a;").join("")
  days: List<Text> = [
    "a.csv=id,n;{eleven} book.xlsx=PK\0a;b; wide.csv=id,note;1,{"x".repeat(1000)};",
    "a.csv=id,n;1,b;12,a; book.xlsx=PK\0a;b;c; wide.csv=id,note;",
  ]

  with_archive(days, () => {
    entries = """
      2027-01-02  lost rows   a.csv  1 changed, 10 gone, 1 new; compared with 2027-01-01/a.csv
        was 2: 1,a
        now 2: 1,b
        gone 3: 2,a
        gone 4: 3,a
        gone 5: 4,a
        gone 6: 5,a
        gone 7: 6,a
        gone 8: 7,a
        gone 9: 8,a
        gone 10: 9,a
        gone 11: 10,a
        and 2 more
      2027-01-02  not text    book.xlsx  differs from 2027-01-01/book.xlsx
      2027-01-02  lost rows   wide.csv  0 changed, 1 gone, 0 new; compared with 2027-01-01/wide.csv
        gone 2: 1,{"x".repeat(998)}...
      """
    expect run_command("rows archive")
      == rows_printed("3 datasets in 2 snapshots, 2027-01-01 to 2027-01-02", entries, "0")
  })
}

test "counts of rows have commas, and line numbers don't" with scenarios {
  keyed = List.filled_by(1000, key => "{key},a;").join("")
  days: List<Text> = [
    "a={";".repeat(1000)}{"gone;".repeat(1001)}{keyed}",
    "a={keyed.replace("a", "b")}{"new;".repeat(1002)}",
  ]

  with_archive(days, () => {
    report = run_command("rows archive").stdout
    expect report.contains("  a  1,000 changed, 1,001 gone, 1,002 new; compared with ")
    expect report.contains("\n    gone 1010: gone\n    and 2,993 more\n")
  })
}

test "a row is escaped as a name is, after it's cut" with scenarios {
  with_archive(["", "a="], () => {
    write_file("archive/2027-01-01/a", concat([
      "\{\"a\r\u{1b}[2J\tcaf",
      [0xe9],
      "\n",
      "\u{1}".repeat(1001),
    ]))
    lines = run_command("rows archive").stdout.lines()
    expect lines[4] == `    gone 1: {"a\x0d\x1b[2J` + "\t" + `caf\x{e9}`
    expect lines[5] == "    gone 2: {`\x01`.repeat(1000)}..."
  })
}

test "ignored lines aren't rows, and a key that several lost rows have pairs none" with scenarios {
  with_archive(["", ""], () => {
    write_file(
      "archive/2027-01-01/fines.csv",
      "# Monday\nday;fine\nmon;50\ntue;20\nmon;50\ntue;30\nwed;5\nTotal;155\n",
    )
    write_file(
      "archive/2027-01-02/fines.csv",
      "# Tuesday\nday;fine\nwed;5\nmon;50\ntue;25\nwed;5\nTotal;85\n",
    )
    write_file("archive/2027-01-01/parks.csv", "park\nelm\nTotal 1\n")
    write_file("archive/2027-01-02/parks.csv", "park\nelm\noak\nTotal 2\n")
    entries = """
      2027-01-02  lost rows   fines.csv  0 changed, 3 gone, 2 new; compared with 2027-01-01/fines.csv
        gone 4: tue;20
        gone 5: mon;50
        gone 6: tue;30
        new 5: tue;25
        new 6: wed;5
      """
    expect run_command("rows archive --ignore Total --ignore #")
      == rows_printed("2 datasets in 2 snapshots, 2027-01-01 to 2027-01-02", entries, "1")
  })
}

test "ignored text may start with a dash, but can't be empty, and only rows takes it"
    with scenarios {
  with_archive(["a=1;--Monday;", "a=1;--Tuesday;"], () => {
    expect run_command("rows archive --ignore --")
      == rows_printed("1 dataset in 2 snapshots, 2027-01-01 to 2027-01-02", "none", "1")
    for line in [
      "rows archive --ignore x --ignore=",
      "digest archive --ignore x",
      "timeline archive --ignore x",
    ] {
      refused = run_command(line)
      expect refused.exit_code == 2 and refused.stdout == "" and refused.stderr.contains("--ignore")
    }
  })
}

test "lost rows come as JSON" with scenarios {
  days: List<Text> = [
    "book.xlsx=PK\0a {gifts} {longer_pay}east,7; top.csv=id;1;",
    "book.xlsx=PK\0b pay.csv=ward,sum;west,5;north,100;south,40; top.csv=id;2;1;",
  ]

  with_archive(days, () => {
    start = `{"snapshot":"2027-01-02","through":"2027-01-02","path":`
    expected = `{"lost_rows":[`
      + start
      + `"book.xlsx","event":"not_text","previous_copy":"2027-01-01/book.xlsx"},`
      + start
      + `"gifts.csv","event":"removed","previous_copy":"2027-01-01/gifts.csv"},`
      + start
      + `"pay.csv","event":"lost_rows","previous_copy":"2027-01-01/pay.csv","rows":[`
      + `{"was":{"line":2,"text":"north,900"},"now":{"line":3,"text":"north,100"}},`
      + `{"was":{"line":4,"text":"east,7"}},{"now":{"line":2,"text":"west,5"}}]}],`
      + `"changes_without_loss":1,"failed_collections":[],"not_accounted_for":[]}`
    expect run_command("rows archive --json") == printed(expected)
  })
}

test "the JSON of rows has every item, uncut, with odd bytes written as in names" with scenarios {
  with_archive(["", "a="], () => {
    long = "x".repeat(1001)
    write_file("archive/2027-01-01/a", concat(["row\n".repeat(10), long, "\r", [0xe9]]))
    exported = json.parse(run_command("rows archive --json").stdout)
    items = exported.at("lost_rows").item(0).at("rows")
    expect items.items().count() == 11
    expect items.item(10).at("was").at("text").text() == "{long}\r\u{10fee9}"
  })
}

const nothing_finished = "lifeof: no snapshot is finished, so no rows can be compared. See --marker and --assume-complete\n"

test "rows needs a finished snapshot" with scenarios {
  with_archive(["? a.csv=id;1;2;", "? a.csv=id;2;1;"], () => {
    expect run_command("rows archive") == CommandResult { exit_code: 2, stderr: nothing_finished }
    expect run_command("rows archive --assume-complete")
      == rows_printed("1 dataset in 2 snapshots, 2027-01-01 to 2027-01-02", "none", "1")
  })
}

test "if no snapshot is finished, rows still names what it couldn't read" with scenarios {
  with_archive(["@2027-01-01.partial a!"], () => {
    stderr = "lifeof: 2027-01-01.partial/a: access is denied\n" + nothing_finished
    expect run_command("rows archive --assume-complete") == CommandResult { exit_code: 2, stderr }
  })
}

test "a table is absent until it's removed, and one that's back sooner is counted afresh"
    with scenarios {
  all_three = "{stops} {gifts} {pay}"
  with_archive([all_three, stops, stops, "{stops} {pay}", stops, all_three], () => {
    expected = """
      gifts.csv
        2027-01-01  first seen  v1: 2 lines, 19 bytes
        2027-01-02  absent      not yet a removal (through 2027-01-03)
        2027-01-04  removed     the last copy is 2027-01-01/gifts.csv
        2027-01-06  reappeared  at gifts.csv

      pay.csv
        2027-01-01  first seen  v1: 2 lines, 19 bytes
        2027-01-02  absent      not yet a removal (through 2027-01-03)
        2027-01-05  absent      not yet a removal

      stops.csv
        2027-01-01  first seen  v1: 2 lines, 5 bytes
      """
    expect run_command("timeline archive --removed-after 3") == printed(expected)
  })
}

const slipping_away: List<Text> = [
  "{stops} {gifts} {pay} trees.csv=name;ash; fines.csv=mon,50;",
  "{stops} fines.csv=mon,50;",
  "{stops} {altered_pay} trees.csv=name;ash;",
]

test "an absence isn't altered history, but the rewrite that it ends in is" with scenarios {
  with_archive(slipping_away, () => {
    expected = """
      5 datasets in 3 snapshots, 2027-01-01 to 2027-01-03

      Altered history
        2027-01-03  removed     gifts.csv  the last copy is 2027-01-01/gifts.csv
        2027-01-03  rewritten   pay.csv  v2: 2 lines, 19 bytes; differs from 2027-01-01/pay.csv at line 2

      Failed collections
        none

      Not yet accounted for
        2027-01-03  absent      fines.csv  not yet a removal
      """
    expect run_command("digest archive --removed-after 2") == printed(expected)
  })
}

test "an absence loses no row, and --since goes by the day of the removal" with scenarios {
  with_archive(slipping_away, () => {
    expected = """
      5 datasets in 3 snapshots, 2027-01-01 to 2027-01-03

      Lost rows
        2027-01-03  removed     gifts.csv  the last copy is 2027-01-01/gifts.csv
        2027-01-03  lost rows   pay.csv  1 changed, 0 gone, 0 new; compared with 2027-01-01/pay.csv
          was 2: north,900
          now 2: north,100

      Changes that lost no row: 0

      Failed collections
        none

      Not yet accounted for
        2027-01-03  absent      fines.csv  not yet a removal
      """
    expect run_command("rows archive --removed-after 2 --since 2027-01-03") == printed(expected)
  })
}

test "a table that slips away and comes back altered is reported, whatever the wait"
    with scenarios {
  with_archive(slipping_away, () => {
    arguments = "archive pay.csv --removed-after {each(1, 2, 3, 1000)}"
    expect run_command("digest {arguments}").stdout.contains("2027-01-03  rewritten   pay.csv")
    expect run_command("rows {arguments}").stdout
      .contains("    was 2: north,900\n    now 2: north,100\n")
  })
}

test "an absent table that's back under another name was only renamed" with scenarios {
  wages = "{stops} wages.csv={pay_rows}"
  with_archive(["{stops} {gifts} {pay}", wages, "{wages} hospitality.csv={gift_rows}"], () => {
    expected = """
      hospitality.csv
        2027-01-01  first seen  v1: 2 lines, 19 bytes
        2027-01-02  absent      not yet a removal
        2027-01-03  renamed     from gifts.csv to hospitality.csv

      stops.csv
        2027-01-01  first seen  v1: 2 lines, 5 bytes

      wages.csv
        2027-01-01  first seen  v1: 2 lines, 19 bytes
        2027-01-02  renamed     from pay.csv to wages.csv
      """
    expect run_command("timeline archive --removed-after 2") == printed(expected)
  })
}

test "--removed-after counts snapshots, and not days" with scenarios {
  with_archive(
    ["@2027-01-01T0600 {stops} {gifts}", "@2027-01-02T0600 {stops}", "@2027-01-02T1800 {stops}"],
    () => {
      expected = """
        2 datasets in 3 snapshots, 2027-01-01T0600 to 2027-01-02T1800

        Altered history
          2027-01-02T1800  removed     gifts.csv  the last copy is 2027-01-01T0600/gifts.csv

        Failed collections
          none

        Not yet accounted for
          none
        """
      expect run_command("digest archive --removed-after 2") == printed(expected)
    },
  )
}

test "--since doesn't hide an absent table, however long the wait" with scenarios {
  with_archive(["{stops} {gifts}", stops, stops], () => {
    count = each("30", "030", "9223372036854775807", "9".repeat(40))
    expect run_command("digest archive --removed-after {count} --since 2027-01-09 --json")
      == printed(
        `{"altered_history":[],"failed_collections":[],"not_accounted_for":[`
          + `{"snapshot":"2027-01-02","through":"2027-01-03","path":"gifts.csv","event":"absent"}]}`
      )
  })
}

test "by default, the first absence is a removal" with scenarios {
  with_archive(["{stops} {gifts}", stops, "{stops} {gifts}"], () => {
    expected = """
      2 datasets in 3 snapshots, 2027-01-01 to 2027-01-03

      Altered history
        2027-01-02  removed     gifts.csv  the last copy is 2027-01-01/gifts.csv
        2027-01-03  reappeared  gifts.csv  at gifts.csv

      Failed collections
        none

      Not yet accounted for
        none
      """
    expect run_command("digest archive" + each("", " --removed-after 1")) == printed(expected)
  })
}

test "a failed collection doesn't bring a removal any nearer" with scenarios {
  with_archive(["{stops} {gifts}", "? {stops}", stops, "? {stops}", stops], () => {
    expected = """
      gifts.csv
        2027-01-01  first seen  v1: 2 lines, 19 bytes
        2027-01-02  missing     the snapshot is incomplete
        2027-01-03  absent      not yet a removal
        2027-01-04  missing     the snapshot is incomplete
        2027-01-05  removed     the last copy is 2027-01-01/gifts.csv
      """
    expect run_command("timeline archive gifts.csv --removed-after 2") == printed(expected)
  })
}

test "--removed-after takes only a whole number, 1 or more" with scenarios {
  with_archive([stops], () => {
    for command in ["timeline", "digest", "rows"] {
      for value in [" 0", " 00", " -1", " 1.5", " 1e3", " 2d", " two", "=", " --json", ""] {
        refused = run_command("{command} archive --removed-after{value}")
        expect refused.exit_code == 2 and refused.stdout == ""
        expect refused.stderr.lines()[0].contains("--removed-after")
      }
    }
  })
}

test "an error page at two paths doesn't hide a removal" with scenarios {
  days: List<Text> = [gifts, "? gifts.csv={error_page}", "? potholes.csv={error_page}", potholes]

  with_archive(days, () => {
    expected = """
      2 datasets in 4 snapshots, 2027-01-01 to 2027-01-04

      Altered history
        2027-01-02  rewritten   gifts.csv  v2: 1 line, 17 bytes; differs from 2027-01-01/gifts.csv at line 1 (unconfirmed)
        2027-01-04  removed     gifts.csv  the last copy is 2027-01-02/gifts.csv
        2027-01-04  rewritten   potholes.csv  v2: 2 lines, 19 bytes; differs from 2027-01-03/potholes.csv at line 1 (unconfirmed)

      Failed collections
        2027-01-02 to 2027-01-03  the snapshot has no marker

      Not yet accounted for
        none
      """
    expect run_command("digest archive") == printed(expected)
  })
}

test "tables that are renamed behind an error page keep their own rows" with scenarios {
  days: List<Text> = [
    "{gifts} {potholes} {pay}",
    "? gifts.csv={error_page} potholes.csv={error_page} {altered_pay}",
    "? register.csv={error_page} highways.csv={error_page} wages.csv={altered_pay_rows}",
    "register.csv={gift_rows} highways.csv={hole_rows} wages.csv={altered_pay_rows}",
  ]

  with_archive(days, () => {
    expected = """
      3 datasets in 4 snapshots, 2027-01-01 to 2027-01-04

      Lost rows
        2027-01-04  lost rows   wages.csv  1 changed, 0 gone, 0 new; compared with 2027-01-01/pay.csv
          was 2: north,900
          now 2: north,100

      Changes that lost no row: 0

      Failed collections
        2027-01-02 to 2027-01-03  the snapshot has no marker

      Not yet accounted for
        none
      """
    expect run_command("rows archive") == printed(expected)
  })
}

test "a table that's renamed twice has one history, with or without markers" with scenarios {
  mark = each("", "? ")
  days: List<Text> = [
    "{mark}{gifts}",
    "? register.csv={gift_rows}",
    mark + each("new/gifts.csv={gift_rows}", "new/gifts.csv<<gifts.csv"),
  ]

  with_archive(days, () => {
    expected = """
      new/gifts.csv
        2027-01-01  first seen  v1: 2 lines, 19 bytes
        2027-01-02  renamed     from gifts.csv to register.csv
        2027-01-03  renamed     from register.csv to new/gifts.csv
      """
    expect run_command("timeline archive").stdout == "{expected}\n"
    expect unaccounted_for() == "  none\n"
  })
}

test "a table that's away before it takes its old name again is never removed" with scenarios {
  days: List<Text> = [gifts, "", "register.csv={gift_rows}", "", gifts, gifts]
  with_archive(days.map(day => "{day} {stops}"), () => {
    expected = """
      gifts.csv
        2027-01-01  first seen  v1: 2 lines, 19 bytes
        2027-01-02  absent      not yet a removal
        2027-01-03  renamed     from gifts.csv to register.csv
        2027-01-04  absent      not yet a removal
        2027-01-05  renamed     from register.csv to gifts.csv

      stops.csv
        2027-01-01  first seen  v1: 2 lines, 5 bytes
      """
    expect run_command("timeline archive --removed-after 2") == printed(expected)
  })
}

test "back at its old name, a table is compared with its latest version" with scenarios {
  days: List<Text> = [
    gifts,
    "",
    "register.csv={gift_rows}",
    "register.csv={gift_rows}clerk,900;",
    "",
    "gifts.csv=who,gift;mayor,10;",
  ]

  with_archive(days.map(day => "{day} {stops}"), () => {
    entries = """
      2027-01-02  removed     gifts.csv  the last copy is 2027-01-01/gifts.csv
      2027-01-03  reappeared  register.csv  at register.csv
      2027-01-05  removed     register.csv  the last copy is 2027-01-04/register.csv
      2027-01-06  reappeared  gifts.csv  at gifts.csv
      2027-01-06  lost rows   gifts.csv  1 changed, 1 gone, 0 new; compared with 2027-01-04/register.csv
        was 2: mayor,310
        now 2: mayor,10
        gone 3: clerk,900
      """
    expect run_command("rows archive")
      == rows_printed("2 datasets in 6 snapshots, 2027-01-01 to 2027-01-06", entries, "1")
  })
}

const behind_an_outage: List<Text> = [
  "{gifts} {pay} {potholes} {stops}",
  "? gifts.csv={error_page} {altered_pay} {potholes} stops.csv={error_page}",
  "{gifts}clerk,900; {altered_pay} potholes.csv=ward,holes;north,2; {stops}",
]

test "a rewrite or a return is unconfirmed unless finished snapshots hold both versions"
    with scenarios {
  with_archive(behind_an_outage, () => {
    expected = """
      gifts.csv
        2027-01-01  first seen  v1: 2 lines, 19 bytes
        2027-01-02  rewritten   v2: 1 line, 17 bytes; differs from 2027-01-01/gifts.csv at line 1 (unconfirmed)
        2027-01-03  rewritten   v3: 3 lines, 29 bytes; differs from 2027-01-02/gifts.csv at line 1 (unconfirmed)

      pay.csv
        2027-01-01  first seen  v1: 2 lines, 19 bytes
        2027-01-02  rewritten   v2: 2 lines, 19 bytes; differs from 2027-01-01/pay.csv at line 2

      potholes.csv
        2027-01-01  first seen  v1: 2 lines, 19 bytes
        2027-01-03  rewritten   v2: 2 lines, 19 bytes; differs from 2027-01-02/potholes.csv at line 2

      stops.csv
        2027-01-01  first seen  v1: 2 lines, 5 bytes
        2027-01-02  rewritten   v2: 1 line, 17 bytes; differs from 2027-01-01/stops.csv at line 1 (unconfirmed)
        2027-01-03  returned    to v1 of 2027-01-01, in place of 2027-01-02/stops.csv (unconfirmed)
      """
    expect run_command("timeline archive") == printed(expected)
  })
}

test "in JSON, only an unconfirmed change has the field unconfirmed, and has it last"
    with scenarios {
  with_archive(behind_an_outage, () => {
    exported = run_command("{each("timeline", "digest")} archive --json --since 2027-01-03").stdout
    expect exported.contains(`"2027-01-02/gifts.csv","first_changed_line":1,"unconfirmed":true}`)
    expect exported.contains(`"2027-01-02/stops.csv","unconfirmed":true}`)
    expect exported.count("unconfirmed") == 2
  })
}

const with_a_broken_download: List<Text> = [
  "gifts-0101.csv={gift_rows} {pay}",
  "? gifts-0102.csv=who,gift;may {pay}",
  "gifts-0103.csv={gift_rows}",
]

test "a removal is unconfirmed if no finished snapshot holds its dataset" with scenarios {
  with_archive(with_a_broken_download, () => {
    expected = """
      3 datasets in 3 snapshots, 2027-01-01 to 2027-01-03

      Lost rows
        2027-01-03  removed     gifts-0102.csv  the last copy is 2027-01-02/gifts-0102.csv (unconfirmed)
        2027-01-03  removed     pay.csv  the last copy is 2027-01-02/pay.csv

      Changes that lost no row: 0

      Failed collections
        2027-01-02  the snapshot has no marker

      Not yet accounted for
        none
      """
    expect run_command("rows archive") == printed(expected)
  })
}

test "the JSON labels an unconfirmed removal, whatever --since leaves out" with scenarios {
  with_archive(with_a_broken_download, () => {
    start = `{"snapshot":"2027-01-03","through":"2027-01-03","path":`
    removals = start
      + `"gifts-0102.csv","event":"removed","previous_copy":"2027-01-02/gifts-0102.csv",`
      + `"unconfirmed":true},`
      + start
      + `"pay.csv","event":"removed","previous_copy":"2027-01-02/pay.csv"}],`
    rest = `"failed_collections":[],"not_accounted_for":[]}`
    expect run_command("digest archive --since 2027-01-03 --json")
      == printed(`{"altered_history":[` + removals + rest)
    expect run_command("rows archive --since 2027-01-03 --json")
      == printed(`{"lost_rows":[` + removals + `"changes_without_loss":0,` + rest)
  })
}

test "a later finished snapshot confirms a removal, even one that can't all be read"
    with scenarios {
  (last_day, label) = each(("? a=2", " (unconfirmed)"), ("a=2 b!", ""))
  with_archive(["? a=1", stops, last_day], () => {
    expect run_command("digest archive").stdout.contains("the last copy is 2027-01-01/a{label}\n")
  })
}

// Counts days from the first snapshot, so it can be before, inside or after the archive.
type Offset = Int where -1 <= it <= 14

fn since_option(since: Date?) -> Text {
  if since is some(date) { " --since {date}" } else { "" }
}

test "the timeline of a generated archive is what a plain model prints" (days: Days, offset: Offset)
    with scenarios {
  plain = samples.plain_days(days, may_rename: true)
  with_archive(plain.map(day => day.sketch), () => {
    for since in [none, samples.date_of(offset)] {
      expect run_command("timeline archive{since_option(since)}").stdout
        == model.timeline_text(plain, since, removed_after: 1)
    }
  })
}

// Returns some fields of each record in one section of the digest's JSON.
fn fields_in(exported: json.Doc, section: Str, names: [Text]) -> List<Text> {
  exported.at(section)
    .items()
    .map(record => names.map(name => "{record.at(name).text()}").join(" "))
}

fn expect_events(exported: json.Doc, section: Str, lines: [model.Line], days: [samples.PlainDay]) {
  expect fields_in(exported, section, ["snapshot", "through", "path", "event"])
    == lines.map(line => {
      "{days[line.at].name} {days[line.through].name} {line.path} {line.label.replace(" ", "_")}"
    })

  expect exported.at(section).items().map(record => record.at("unconfirmed").as_bool())
    == lines.map(line => if line.details.ends_with(" (unconfirmed)") { true } else { none })
}

test "the digest of a generated archive is what a plain model prints" (days: Days, offset: Offset)
    with scenarios {
  plain = samples.plain_days(days, may_rename: true)
  with_archive(plain.map(day => day.sketch), () => {
    for since in [none, samples.date_of(offset)] {
      expected = model.digest(plain, since, removed_after: 1)
      ran = run_command("digest archive{since_option(since)}")
      expect ran.stdout == expected.text(plain)
      expect ran.exit_code == if plain.all(day => day.unreadable.is_empty()) { 0 } else { 1 }

      exported = json.parse(run_command("digest archive --json{since_option(since)}").stdout)
      expect_events(exported, "altered_history", expected.altered, plain)
      expect_events(exported, "not_accounted_for", expected.unaccounted, plain)
      expect fields_in(exported, "failed_collections", ["from", "through", "fault"])
        == expected.failed.map(run => "{run.from} {run.through} {run.fault}")
    }
  })
}

test "the lost rows of a generated archive are what a plain model prints" (
  days: Days,
  churn: Churn,
  offset: Offset,
) with scenarios {
  for plain in [samples.plain_days(days, may_rename: true), samples.churning_days(churn)] {
    with_archive(plain.map(day => day.sketch), () => {
      for since in [none, samples.date_of(offset)] {
        expected = model.rows_text(plain, since, removed_after: 1)
        ran = run_command("rows archive{since_option(since)}")
        expect ran.stdout == expected
        expect ran.exit_code
          == if expected == "" { 2 } else { u8(plain.any(day => not day.unreadable.is_empty())) }
      }
    })
  }
}

test "with --removed-after, all three reports are what a plain model prints" (
  days: Days,
  churn: Churn,
  offset: Offset,
  wait: Wait,
) with scenarios {
  for plain in [samples.plain_days(days, may_rename: true), samples.churning_days(churn)] {
    with_archive(plain.map(day => day.sketch), () => {
      for since in [none, samples.date_of(offset)] {
        arguments = "archive --removed-after {wait}{since_option(since)}"
        expect run_command("timeline {arguments}").stdout == model.timeline_text(plain, since, wait)
        expect run_command("digest {arguments}").stdout
          == model.digest(plain, since, wait).text(plain)
        expect run_command("rows {arguments}").stdout == model.rows_text(plain, since, wait)
      }
    })
  }
}
