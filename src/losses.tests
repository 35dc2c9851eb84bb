import io
import system { FakeDisk }
import ./faults { fail_each_call }
import ./model
import ./reports
import ./sketches

with Fs, Disk, FileInfo, FileControl = FakeDisk.new()

const excerpts = Request { since: none, ignored: [], extent: :excerpt }

fn outline(found: Losses) -> List<Text> {
  found.notices.map(notice => match notice {
    :event(event) => "{event.at} {event.what.kind()} {event.path}"
    :update(flagged) => "{flagged.at} {flagged.path} since {flagged.earlier_copy}"
  })
}

test "notices go by snapshot, and then by each dataset's latest name" {
  traced =
    sketches.survey_with_stints(["a=1; b=2; c=3; d=4;", "a=5; b=6; d=4;7;", "z<a b=8; c=9; d=7;4;"])
  found = of(traced, sketches.open(), excerpts)
  expect found.changes_without_loss == 2
  expect outline(found) == [
    "1 b since 2027-01-01/b",
    "1 removed c",
    "1 a since 2027-01-01/a",
    "2 b since 2027-01-02/b",
    "2 reappeared c",
    "2 c since 2027-01-01/c",
  ]

  recent = of(traced, sketches.open(), Request { ..excerpts, since: Date.of(2027, 1, 3) })
  expect outline(recent) == outline(found)[3..] and recent.changes_without_loss == 1
}

test "a copy that has changed or gone since the scan stops the comparison" {
  traced = sketches.survey_with_stints(["a=1;", "a=2;"])
  path: Path = "archive/{each("2027-01-01", "2027-01-02")}/a"
  io.save(path, each("3\n", "\0"))
  expect of(traced, sketches.open(), excerpts) fails io.Error { reason: :changed, .. }
  io.remove(path)
  expect of(traced, sketches.open(), excerpts) fails io.Error { reason: :missing, .. }
}

test "whichever call of the disk fails, the comparison stops" {
  traced = sketches.survey_with_stints(["a=1; b=2;", "a=3; b=2;4;"])
  opened = sketches.open()
  answers = fail_each_call(() => of(traced, opened, excerpts))
  expect answers.size >= 12 and answers.all(answer => answer is none)

  found = of(traced, opened, excerpts)
  expect outline(found) == ["1 a since 2027-01-01/a"] and found.changes_without_loss == 1
}

test "a NUL byte in either copy makes a change not text, even if rows were only added" {
  (earlier, later) = each(("a\0;", "a;"), ("a;", "a;\0"), ("\0;", "\0;b;"))
  found = of(sketches.survey_with_stints(["a={earlier}", "a={later}"]), sketches.open(), excerpts)
  expect found.notices is [:update(FlaggedUpdate { finding: :not_text, .. })]
  expect found.changes_without_loss == 0
}

test "an excerpt has the first ten items, and counts them all" {
  (gone, extent) = (each(8, 9, 10, 30), each(Extent.all))
  earlier = "k,1\n" + "row\n".repeat(gone)
  :lost_rows(loss) = finding_of(earlier.bytes, "new\nk,2".bytes, Request { ..excerpts, extent })
    else panic("rows were lost")
  expect (loss.changed, loss.gone, loss.new) == (1, gone, 1)
  expect loss.items.size == if extent == :whole { gone + 2 } else { 10 }
  expect loss.items[9].was?.line == if gone == 8 { none } else { 10 }
}

test "an excerpt cuts a row after 1,000 characters, whatever their size" {
  character: List<u8> =
    each(concat(["x"]), concat(["é"]), concat(["😀"]), concat(["\u{10fee9}"]), [0xe9])
  longest = List.filled(1000, character).join("")
  shown = system.decode_file_name(longest)
  expect quote(Row { line: 1, text: longest }, :excerpt).text == shown
  expect quote(Row { line: 1, text: longest + character }, :excerpt).text == shown + "..."
  expect quote(Row { line: 1, text: longest + longest }, :whole).text == shown + shown
}

// There are few pieces, so that rows and keys often repeat.
table Start | text: Str {
  bare      | ""
  a         | "a"
  b         | "b"
  comment   | "#"
  marked    | "\u{feff}a"
}

table Rest  | text: Str {
  bare      | ""
  one       | ",1"
  two       | ",2"
  semicolon | ";1,2"
  tab       | "\t1"
}

table Ending  | text: Str {
  unix        | "\n"
  dos         | "\r\n"
  lone_return | "\r"
  unended     | ""
}

data Line { start: Start, rest: Rest, ending: Ending? }
type Lines = List<Line> where it.size <= 12

fn file_of(lines: [Line]) -> Text {
  lines.map(line => "{line.start.text}{line.rest.text}{line.ending?.text else "\n"}").join("")
}

test "any two files lose the rows that a plain model says" (
  shared: Lines,
  before: Lines,
  after: Lines,
) {
  (earlier, later) =
    (file_of(shared + before), file_of(each(shared + after, after + shared.reversed())))
  ignored: List<Text> = each([], ["#", "a,"])
  request = Request { since: none, ignored: ignored.map(start => copy start.bytes), extent: :whole }
  expected = model.items(earlier, later, ignored)
  found = finding_of(earlier.bytes, later.bytes, request)
  if expected.is_empty() {
    expect found is none
    return
  }

  some(:lost_rows(loss)) = found else panic("rows were lost")
  expect reports.item_lines(loss) == expected.flat_map(item => item.lines).map(line => "  {line}")
  expect [loss.changed, loss.gone, loss.new].map(count => Int(count))
    == ["changed", "gone", "new"].map(kind => expected.count(item => item.kind == kind))
}
