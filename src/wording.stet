// The wording that all three reports share: how an event, a count and a name are written.
import system
import ./contents { Content }
import ./history { Event, Kind, Revision }
import ./snapshots { Snapshot }

table label_of(kind: Kind) -> Str {
  :first_seen => "first seen"
  :added      => "added"
  :rewritten  => "rewritten"
  :returned   => "returned"
  :cut_short  => "cut short"
  :renamed    => "renamed"
  :removed    => "removed"
  :reappeared => "reappeared"
  :absent     => "absent"
  :missing    => "missing"
  :unreadable => "unreadable"
}

const label_width = "first seen".size

// Publishers choose the files' names, so a name mustn't be able to forge a line of the report.
pub fn printable(line: Str) -> Text { "{system.unquoted_line(line)}" }

// An event's line in a list of several datasets' events.
pub fn line_of(event: Event, snapshots: [Snapshot]) -> Text {
  "{heading(event, snapshots)}  {event.path}  {details(event, snapshots)}"
}

pub fn heading(event: Event, snapshots: [Snapshot]) -> Text {
  heading_of(snapshots[event.at], label_of(event.what.kind()))
}

pub fn heading_of(snapshot: Snapshot, label: Str) -> Text {
  "{snapshot.name}  {label.pad_end(label_width)}"
}

// This ends an event's line in every report.
pub fn details(event: Event, snapshots: [Snapshot]) -> Text {
  description(event, snapshots) + if event.is_unconfirmed { " (unconfirmed)" } else { "" }
}

fn description(event: Event, snapshots: [Snapshot]) -> Text {
  match event.what {
    :first_seen(version) => "v{version.number}: {size_of(version.content)}"
    :changed(revision) => revision_details(revision, snapshots) + extent(event, snapshots)
    :renamed(from) => "from {from} to {event.path}"
    :removed(last_copy) => "the last copy is {last_copy}"
    :reappeared => "at {event.path}"
    :absent => "not yet a removal" + extent(event, snapshots)
    :missing => "the snapshot is incomplete" + extent(event, snapshots)
    :unreadable => "its contents are unknown" + extent(event, snapshots)
  }
}

fn revision_details(revision: Revision, snapshots: [Snapshot]) -> Text {
  (earlier, later) = (revision.earlier.content, revision.later.content)
  version = "v{revision.later.number}"
  match revision.change {
    :added(lengthens_last_line) => {
      growth =
        "+{count(later.lines - earlier.lines, "line")}, +{count(later.size - earlier.size, "byte")}"
      if lengthens_last_line {
        "{version}: {growth}, lengthening the last line of {revision.earlier_copy}"
      } else {
        "{version}: {growth}"
      }
    }
    :rewritten(line) =>
      "{version}: {size_of(later)}; differs from {revision.earlier_copy} at line {line}"
    :returned => "to {version} of {snapshots[revision.later.first_seen].name}, in place of {revision.earlier_copy}"
    :cut_short => "the snapshot is unfinished, and has just the start of {version}"
  }
}

fn extent(event: Event, snapshots: [Snapshot]) -> Text {
  if event.through == event.at { "" } else { " (through {snapshots[event.through].name})" }
}

fn size_of(content: Content) -> Text {
  "{count(content.lines, "line")}, {count(content.size, "byte")}"
}

pub fn count(number: Int, noun: Str) -> Text {
  "{number.with_commas()} {noun}{if number == 1 { "" } else { "s" }}"
}
