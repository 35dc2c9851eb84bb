import system { FakeDisk }
import ./sketches

with Fs, Disk, FileInfo, FileControl = FakeDisk.new()

fn Span.outline(self) -> Text {
  state = match @state {
    :held(_) => "held"
    :unreadable => "unreadable"
    :missing => "missing"
  }

  "{state} {@from}-{@through}"
}

fn outlines(days: [Text]) -> List<Text> {
  sketches.track(days).stints.map(stint => {
    end = if stint.gone_at is some(at) { ", gone {at}" } else { "" }
    "{stint.path}: {stint.spans.map(span => span.outline()).join(", ")}{end}"
  })
}

test "links and fresh copies share a span, and other contents start a new one" {
  expect outlines(["a=1", "a<a", "a=1", "a=2"]) == ["a: held 0-2, held 3-3"]
}

test "a complete snapshot that lacks a path ends its stint" {
  expect outlines(["b=2 a=1", "b<b", "a=1 b<b"])
    == ["a: held 0-0, gone 1", "b: held 0-2", "a: held 2-2"]
}

test "a stint that has ended knows when a copy was next read at its path" {
  tracker = sketches.track(["a=1 b=", "b<b", "a! b<b", "? a=2", "b=", "a=3"])
  expect tracker.stints.map(stint => stint.back_at) == [3, none, 5, none]
}

test "an unmarked, partly unreadable or empty snapshot ends no stint" {
  expect outlines(["a=1", "? b=2", "b=2 c!", "", "a! b=2", "a=1 b=2"])[0]
    == "a: held 0-0, missing 1-3, unreadable 4-4, held 5-5"
}

test "finished and unfinished snapshots never share a held span" {
  expect outlines(["? a=1", "? a<a", "a<a", "? a<a", "a<a"])
    == ["a: held 0-1, held 2-2, held 3-3, held 4-4"]
}
