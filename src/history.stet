// Tells a dataset's history, from the stints that it's made of.
import ./archive { Archive }
import ./changes { Change, Version, Versions }
import ./snapshots { Position, Snapshot, shows_absence }
import ./stints { Sighting, Span, Stint }

// `earlier_copy` is the last place in the archive where the earlier version was seen.
pub data Revision { change: Change, earlier: Version, later: Version, earlier_copy: Text }

pub type Happening =
  | first_seen(Version)
  | changed(Revision)
  | renamed(from: Text)
  | removed(last_copy: Text)
  | reappeared
  | missing
  | unreadable

pub fn Happening.label(self) -> Str {
  match self {
    :first_seen(_) => "first seen"
    :changed(revision) => match revision.change {
      :added(_) => "added"
      :rewritten(_) => "rewritten"
      :returned => "returned"
      :cut_short => "cut short"
    }
    :renamed(_) => "renamed"
    :removed(_) => "removed"
    :reappeared => "reappeared"
    :missing => "missing"
    :unreadable => "unreadable"
  }
}

// Only what a failed collection leaves can last for several snapshots. Otherwise `through` is `at`.
pub data Event { at: Position, through: Position, path: Text, what: Happening }

// `path` is the dataset's latest name.
pub data History { path: Text, events: List<Event> }

pub spec fn removals_are_shown(events: [Event], snapshots: [Snapshot]) -> Bool {
  every event in events {
    event.what is not :removed(_) or shows_absence(snapshots, event.at, event.path)
  }
}

// Reads the copies on each side of every change again, and fails if that's no longer possible.
pub fn tell(stints: [Stint], snapshots: [Snapshot], archive: Archive) -> History {
  require not stints.is_empty()
  proved require every stint in stints { stint.ends_on_evidence(snapshots) }
  claim if succeeds { removals_are_shown(result.events, snapshots) }

  var teller = Teller.new(stints[0].first_sighting())
  for index, stint in stints {
    // From the next stint's start, the dataset isn't missing or removed. It's under its new name.
    end = stints.get(index + 1)?.start() else snapshots.size
    for span in stint.spans {
      invariant removals_are_shown(teller.events, snapshots)

      if span.from >= end { break }
      clipped = Span { ..span, through: min(span.through, end - 1) }
      teller.add_span(clipped, stint.path, snapshots, archive)
    }

    if stint.gone_at is some(at) and at < end {
      teller.note(at, stint.path, :removed(teller.latest.location(snapshots).path))
    }

    next = stints.get(index + 1) else break
    if stint.is_gone_before(end) { teller.note(end, next.path, :reappeared) }
    if next.path != stint.path { teller.note(end, next.path, :renamed(stint.path)) }
  }

  History { path: stints[stints.size - 1].path, events: teller.events }
}

// `latest` is the newest copy of the current version.
type Teller { versions: Versions, latest: Sighting, events: List<Event> = [] }

fn Teller.new(first: Sighting) -> Teller {
  var teller = Teller { versions: Versions.new(first.content, first.at), latest: first }
  teller.note(first.at, first.path, :first_seen(teller.versions.current))
  teller
}

fn Teller.note(edit self, at: Position, path: Str, take what: Happening) {
  @events.push(Event { at, through: at, path, what })
}

fn Teller.note_span(edit self, span: Span, path: Str, take what: Happening) {
  @events.push(Event { at: span.from, through: span.through, path, what })
}

fn Teller.add_span(edit self, span: Span, path: Str, snapshots: [Snapshot], archive: Archive) {
  // A copy with the current version's contents is no change, whatever its inode or its time.
  claim if span.state is :held(held) and held.content == old @versions.current.content {
    succeeds and @events == old @events
  }

  (some(first), some(last)) = (span.first_sighting(path), span.last_sighting(path))
    else return @note_span(span, path, if span.state is :missing { :missing } else { :unreadable })

  earlier = @versions.current
  if first.content != earlier.content {
    location = @latest.location(snapshots)
    comparison = archive.compare(location, first.location(snapshots))
    change =
      @versions.record(first.content, comparison, first.at, snapshots[first.at].is_finished())
    revision = Revision { change, earlier, later: @versions.current, earlier_copy: location.path }
    if change is :cut_short { return @note_span(span, path, :changed(revision)) }
    @note(first.at, path, :changed(revision))
  }

  if snapshots[first.at].is_finished() { @versions.confirm_whole() }
  @latest = last
}
