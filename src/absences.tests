import system { FakeDisk }
import ./sketches

with Fs, Disk, FileInfo, FileControl = FakeDisk.new()

// Follows the path a, which none of these days has a readable copy of.
fn outline(days: [Text], removed_after: Patience) -> Text {
  absence = follow("a", 0, days.size, sketches.track(days).snapshots, removed_after)
  var parts = absence.doubts.map(event => "{event.what.kind()} {event.at}-{event.through}")
  if absence.removed_at is some(at) { parts.push("removed {at}") }
  parts.join(", ")
}

test "a path is absent until the Nth snapshot that lacks it" {
  days: List<Text> = ["b=", "b=", "b="]
  expect outline(days, 1) == "removed 0"
  expect outline(days, 2) == "absent 0-0, removed 1"
  expect outline(days, 3) == "absent 0-1, removed 2"
  expect outline(days, each(4, Int.max_value())) == "absent 0-2"
}

test "an incomplete snapshot neither counts nor restarts the count" {
  failed = each("? b=", "", "b= c!", "@2027-01-02.partial b=")
  expect outline(["b=", failed], 2) == "absent 0-0, missing 1-1"
  expect outline(["b=", failed, "?", "b=", "b="], 3)
    == "absent 0-0, missing 1-2, absent 3-3, removed 4"
}

test "a snapshot that has the name restarts the count, though it can't be read" {
  expect outline(["b=", "a! b=", "A! a! c!", "A! aa!", "b=", "b="], 2)
    == "absent 0-0, unreadable 1-2, missing 3-3, absent 4-4, removed 5"
}

test "days with no snapshot aren't counted, and don't split a run" {
  expect outline(["b=", "@2027-03-01 b="], 3) == "absent 0-1"
}
