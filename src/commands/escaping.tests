// Publishers choose the names and the rows, so neither may pass for a line of a report.
import server/scenarios { run_command, write_file }
import ../main { with_archive }

test "a file's name can't forge a line" with scenarios {
  with_archive([""], () => {
    write_file("archive/2027-01-01/a\n  2027-01-01  removed", "")
    expect run_command("timeline archive").stdout.lines().size == 2
  })
}

test "a file's name can't pass for an event by starting with spaces" with scenarios {
  with_archive([""], () => {
    write_file("archive/2027-01-01/  2027-01-01  removed", "")
    expect run_command("timeline archive").stdout.lines()[0] == `\x20 2027-01-01  removed`
  })
}

test "whatever a name starts with, only events are indented" with scenarios {
  with_archive([""], () => {
    starts = List.filled_by(127, code => Char(u8(code + 1))).filter(start => start is not '.' | '/')
    for start in starts { write_file("archive/2027-01-01/{start} name", "") }
    lines = run_command("timeline archive").stdout.lines().filter(line => not line.is_empty())
    expect lines.size == 2 * starts.size
    expect lines.count(line => line[0].is_space()) == starts.size
  })
}

test "a row is escaped as a name is, after it's cut" with scenarios {
  with_archive(["", "a="], () => {
    write_file("archive/2027-01-01/a", concat([
      "\{\"a\r\u{1b}[2J\tcaf",
      [0xe9],
      "\n",
      "\u{1}".repeat(1001),
    ]))
    lines = run_command("rows archive").stdout.lines()
    expect lines[4] == `    gone 1: {"a\x0d\x1b[2J` + "\t" + `caf\x{e9}`
    expect lines[5] == "    gone 2: {`\x01`.repeat(1000)}..."
  })
}
