import io
import system { FakeDisk }
import ./sketches

with Fs, Disk, FileInfo, FileControl = FakeDisk.new()

fn Event.outline(self) -> Text {
  what = match @what {
    :first_seen(_) => "first seen"
    :changed(revision) => "{revision.change} v{revision.later.number} after {revision.earlier_copy}"
    :removed(last_copy) => "removed after {last_copy}"
    else => "{@what.kind()}"
  }

  "{@at}-{@through} {what}"
}

fn first_history(tracker: stints.Tracker, removed_after: Patience = 1) -> List<Text> {
  tell(tracker.stints[..1], tracker.snapshots, sketches.open(), removed_after)
    .map(event => event.outline())
}

test "a history has an event for each change, and none for a link or a fresh copy" {
  expect first_history(sketches.track(["a=1;", "a<a", "a=1;", "a=1;2;", "a=0;", "a=1;", "b=9;"]))
    == [
      "0-0 first seen",
      "3-3 added(false) v2 after 2027-01-03/a",
      "4-4 rewritten(1) v3 after 2027-01-04/a",
      "5-5 returned v1 after 2027-01-05/a",
      "6-6 removed after 2027-01-06/a",
    ]
}

test "a change is judged against the last copy that wasn't cut short, across failed collections" {
  expect first_history(sketches.track(["a=1;2;", "?", "? a=1", "? a<a", "a!", "a=1;3;"])) == [
    "0-0 first seen",
    "1-1 missing",
    "2-3 cut_short v1 after 2027-01-01/a",
    "4-4 unreadable",
    "5-5 rewritten(2) v2 after 2027-01-01/a",
  ]
}

test "a removal that has waited names the same last copy" {
  expect first_history(sketches.track(["a=1;", "a<a", "?", "b=", "b=", "b="]), removed_after: 3)
    == ["0-0 first seen", "2-2 missing", "3-4 absent", "5-5 removed after 2027-01-02/a"]
}

test "nothing is guessed about a copy that changed after the scan" {
  tracker = sketches.track(["a=1;", "a=1;2;"])
  io.save("archive/2027-01-01/a", "3\n")
  expect first_history(tracker) fails io.Error { reason: :changed, .. }
}

test "completing the line that a broken download stopped in doesn't count as lengthening it" {
  expect first_history(sketches.track(["a=1;", "? a=1;2", "a=1;23;"]))[2]
    == "2-2 added(false) v3 after 2027-01-02/a"
  expect first_history(sketches.track(["a=1;", "? a=1;2", "a<a", "? a<a", "a=1;23;"]))[2]
    == "4-4 added(true) v3 after 2027-01-04/a"
}
