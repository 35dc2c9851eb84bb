import io
import system { FakeDisk }

with Fs, Disk, FileInfo, FileControl = FakeDisk.new()

// Each text is a day's copy, in a finished snapshot unless it starts with a question mark.
fn changes_in(texts: [Text]) -> List<Change> {
  for day, text in texts { Fs.write_file("{day}", text.trim_prefix("?")) }
  var versions = Versions.new(contents.of_file(io.open("0")), 0), found = List<Change>()
  for day in 1..texts.size {
    if not texts[versions.current.first_seen].starts_with("?") { versions.note_finished_copy() }
    (earlier, later) = (io.open("./{versions.current.first_seen}"), io.open("./{day}"))
    is_finished = not texts[day].starts_with("?")
    found.push(
      versions.record(contents.of_file(later), contents.compare(earlier, later), day, is_finished)
    )
  }

  found
}

test "bytes after the old ones are an addition" {
  expect changes_in(["", "a\n", "a\nb", "a\nb\r\nc\n"])
    == [:added(false), :added(false), :added(false)]
}

test "an addition that lengthens the last row says so" {
  expect changes_in(["a,1", "a,10\n"]) == [:added(true)]
}

test "anything short of an exact prefix is a rewrite" {
  expect changes_in(["a\nb\n", "a\nB\nc\n"]) == [:rewritten(2)]
  expect changes_in(["a\nb\n", "new\na\nb\n"]) == [:rewritten(1)]
  expect changes_in(["a\nb\n", "a\nb\r\nc\r\n"]) == [:rewritten(2)]
  expect changes_in(["a\nb\n", "a\n", ""]) == [:rewritten(2), :rewritten(1)]
}

test "contents that were seen before are a return, even if they only add rows" {
  expect changes_in(["a\n", "a\nb\n", "a\n", "a\nb\n"]) == [:added(false), :returned, :returned]
}

test "a broken download isn't a version" {
  expect changes_in(["a\nb\n", "?a\n", "?", "a\nb\nc\n"]) == [:cut_short, :cut_short, :added(false)]
  expect changes_in(["a\nb\n", "?a\n", "a\nB\n"]) == [:cut_short, :rewritten(2)]
}

test "an unfinished snapshot still shows a rewrite that no broken download explains" {
  expect changes_in(["a\nb\n", "?A"]) == [:rewritten(1)]
}
