// What `rows` lists and counts, and its --ignore.
import server/scenarios { run_command, write_file }
import ../main { printed, rows_printed, with_archive }
import ./tables { longer_pay, pay, pay_rows }

test "rows shows what was lost, and only counts additions, reshuffles and new line endings"
    with scenarios {
  days: List<Text> = [
    "{longer_pay}east,7; top.csv=id,n;2,b;1,a; log.csv=day;mon; dos.csv=id;1;2 count.csv=a,1",
    "pay.csv=ward,sum;west,5;north,100;south,40; top.csv=id,n;3,c;1,a;2,b; log.csv=day;mon;tue; count.csv=a,10",
  ]

  with_archive(days, () => {
    write_file("archive/2027-01-02/dos.csv", "\u{feff}id\r\n1\r\n\r\n2\r\n")
    entries = """
      2027-01-02  lost rows   count.csv  1 changed, 0 gone, 0 new; compared with 2027-01-01/count.csv
        was 1: a,1
        now 1: a,10
      2027-01-02  lost rows   pay.csv  1 changed, 1 gone, 1 new; compared with 2027-01-01/pay.csv
        was 2: north,900
        now 3: north,100
        gone 4: east,7
        new 2: west,5
      """
    expect run_command("rows archive")
      == rows_printed("5 datasets in 2 snapshots, 2027-01-01 to 2027-01-02", entries, "3")
  })
}

test "rows passes over unfinished snapshots, and dates a change to the finished copy"
    with scenarios {
  days: List<Text> = [
    "a.csv={pay_rows} b.csv=id,n;1,a; c.csv=stop,n;x,1;",
    "? a.csv=<h1>503</h1>; b.csv=id,n;1,a;2, c.csv=stop,n;x,2;",
    "a.csv={pay_rows}south,40; b.csv=id,n;3,c;1,a;2,b; c.csv=stop,n;x,2;",
    "? a.csv=ward,sum;nor b.csv=<h1>503</h1>; c.csv=stop,n;x,2;",
  ]

  with_archive(days, () => {
    expected = """
      3 datasets in 4 snapshots, 2027-01-01 to 2027-01-04

      Lost rows
        2027-01-03  lost rows   c.csv  1 changed, 0 gone, 0 new; compared with 2027-01-01/c.csv
          was 2: x,1
          now 2: x,2

      Changes that lost no row: 2

      Failed collections
        2027-01-04  the snapshot has no marker

      Not yet accounted for
        2027-01-04  cut short   a.csv  the snapshot is unfinished, and has just the start of v3
      """
    expect run_command("rows archive --since 2027-01-03") == printed(expected)
  })
}

test "rows follows a table through a rename and a removal" with scenarios {
  days: List<Text> = [
    "old.csv={pay_rows} z.csv=n;1;",
    "{longer_pay} z.csv=n;2;",
    "z.csv=n;3;",
    "{pay} z.csv=n;3;4;",
  ]

  with_archive(days, () => {
    entries = """
      2027-01-03  removed     pay.csv  the last copy is 2027-01-02/pay.csv
      2027-01-04  reappeared  pay.csv  at pay.csv
      2027-01-04  lost rows   pay.csv  0 changed, 1 gone, 0 new; compared with 2027-01-02/pay.csv
        gone 3: south,40
      """
    expect run_command("rows archive old.csv")
      == rows_printed("1 dataset in 4 snapshots, 2027-01-01 to 2027-01-04", entries, "1")
  })
}

test "rows shows ten items, cuts a long row, and doesn't compare what isn't text" with scenarios {
  eleven = List.filled_by(11, index => "{index + 1},a;").join("")
  days: List<Text> = [
    "a.csv=id,n;{eleven} book.xlsx=PK\0a;b; wide.csv=id,note;1,{"x".repeat(1000)};",
    "a.csv=id,n;1,b;12,a; book.xlsx=PK\0a;b;c; wide.csv=id,note;",
  ]

  with_archive(days, () => {
    entries = """
      2027-01-02  lost rows   a.csv  1 changed, 10 gone, 1 new; compared with 2027-01-01/a.csv
        was 2: 1,a
        now 2: 1,b
        gone 3: 2,a
        gone 4: 3,a
        gone 5: 4,a
        gone 6: 5,a
        gone 7: 6,a
        gone 8: 7,a
        gone 9: 8,a
        gone 10: 9,a
        gone 11: 10,a
        and 2 more
      2027-01-02  not text    book.xlsx  differs from 2027-01-01/book.xlsx
      2027-01-02  lost rows   wide.csv  0 changed, 1 gone, 0 new; compared with 2027-01-01/wide.csv
        gone 2: 1,{"x".repeat(998)}...
      """
    expect run_command("rows archive")
      == rows_printed("3 datasets in 2 snapshots, 2027-01-01 to 2027-01-02", entries, "0")
  })
}

test "counts of rows have commas, and line numbers don't" with scenarios {
  keyed = List.filled_by(1000, key => "{key},a;").join("")
  days: List<Text> = [
    "a={";".repeat(1000)}{"gone;".repeat(1001)}{keyed}",
    "a={keyed.replace("a", "b")}{"new;".repeat(1002)}",
  ]

  with_archive(days, () => {
    report = run_command("rows archive").stdout
    expect report.contains("  a  1,000 changed, 1,001 gone, 1,002 new; compared with ")
    expect report.contains("\n    gone 1010: gone\n    and 2,993 more\n")
  })
}

test "ignored lines aren't rows, and a key that several lost rows have pairs none" with scenarios {
  with_archive(["", ""], () => {
    write_file(
      "archive/2027-01-01/fines.csv",
      "# Monday\nday;fine\nmon;50\ntue;20\nmon;50\ntue;30\nwed;5\nTotal;155\n",
    )
    write_file(
      "archive/2027-01-02/fines.csv",
      "# Tuesday\nday;fine\nwed;5\nmon;50\ntue;25\nwed;5\nTotal;85\n",
    )
    write_file("archive/2027-01-01/parks.csv", "park\nelm\nTotal 1\n")
    write_file("archive/2027-01-02/parks.csv", "park\nelm\noak\nTotal 2\n")
    entries = """
      2027-01-02  lost rows   fines.csv  0 changed, 3 gone, 2 new; compared with 2027-01-01/fines.csv
        gone 4: tue;20
        gone 5: mon;50
        gone 6: tue;30
        new 5: tue;25
        new 6: wed;5
      """
    expect run_command("rows archive --ignore Total --ignore #")
      == rows_printed("2 datasets in 2 snapshots, 2027-01-01 to 2027-01-02", entries, "1")
  })
}

test "ignored text may start with a dash, but can't be empty, and only rows takes it"
    with scenarios {
  with_archive(["a=1;--Monday;", "a=1;--Tuesday;"], () => {
    expect run_command("rows archive --ignore --")
      == rows_printed("1 dataset in 2 snapshots, 2027-01-01 to 2027-01-02", "none", "1")
    for line in [
      "rows archive --ignore x --ignore=",
      "digest archive --ignore x",
      "timeline archive --ignore x",
    ] {
      refused = run_command(line)
      expect refused.exit_code == 2 and refused.stdout == "" and refused.stderr.contains("--ignore")
    }
  })
}
