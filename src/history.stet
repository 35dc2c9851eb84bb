// Tells a dataset's history, from the stints that it's made of.
import ./absences { Patience }
import ./archive { Archive }
import ./changes { Change, Version, Versions }
import ./contents { Content }
import ./evidence { changes_are_shown, changes_are_true, labels_are_right, removals_are_shown }
import ./snapshots { Position, Snapshot, shows_content }
import ./stints { Sighting, Span, Stint }

// `earlier_copy` is the last place in the archive where the earlier version was seen.
pub data Revision {
  change: Change,
  earlier: Version,
  later: Version,
  earlier_copy: Text,
  compared: ProofOnly<Copies>,
}

// The two copies whose bytes were compared to class a change, and the later one's place.
pub data Copies { earlier: Sighting, later: Sighting, later_copy: Text }

pub type Happening =
  | first_seen(Version)
  | changed(Revision)
  | renamed(from: Text)
  | removed(last_copy: Text)
  | reappeared
  | absent
  | missing
  | unreadable

// What happened, without the particulars. The text and the JSON each have their own words for
// these.
pub type Kind =
  | first_seen
  | added
  | rewritten
  | returned
  | cut_short
  | renamed
  | removed
  | reappeared
  | absent
  | missing
  | unreadable

pub fn Happening.kind(self) -> Kind {
  match self {
    :first_seen(_) => :first_seen
    :changed(revision) => match revision.change {
      :added(_) => :added
      :rewritten(_) => :rewritten
      :returned => :returned
      :cut_short => :cut_short
    }
    :renamed(_) => :renamed
    :removed(_) => :removed
    :reappeared => :reappeared
    :absent => :absent
    :missing => :missing
    :unreadable => :unreadable
  }
}

// `ever_finished` has the contents of all the dataset's finished copies, earlier or later.
fn Happening.is_unconfirmed(self, ever_finished: Set<Content>) -> Bool {
  match self {
    :changed(Revision { change: :rewritten(_) | :returned, earlier, later, .. }) =>
      not ever_finished.has(earlier.content) or not ever_finished.has(later.content)
    :removed(_) => ever_finished.is_empty()
    else => false
  }
}

// Only an absence, or what a failed collection leaves, can last for several snapshots. Otherwise
// `through` is `at`.
pub data Event {
  at: Position,
  through: Position,
  path: Text,
  what: Happening,
  // It may be the work of a failed download, and not the publisher's.
  is_unconfirmed: Bool = false,
}

// Reads the copies on each side of every change again, and fails if that's no longer possible.
pub fn tell(
  stints: [Stint],
  snapshots: [Snapshot],
  archive: Archive,
  removed_after: Patience,
) -> List<Event> {
  require not stints.is_empty()
  require every index in 1..stints.size { stints[index - 1].start() < stints[index].start() }
  proved require every stint in stints {
    stint.ends_on_evidence(snapshots) and stint.is_faithful(snapshots)
  }

  claim if succeeds { removals_are_shown(result, snapshots, removed_after) }
  claim if succeeds { changes_are_shown(result, snapshots) }
  claim if succeeds { changes_are_true(result, archive) }
  claim if succeeds { labels_are_right(result, stints, snapshots) }

  var teller =
    Teller.new(stints[0].first_sighting(), ever_finished_contents(stints, snapshots), removed_after)
  for index, stint in stints {
    invariant teller.is_sound(snapshots) and teller.removed_after == removed_after
    invariant changes_are_true(teller.events, archive)
    invariant index == stints.size or teller.is_before(stints[index].spans[0])

    // From the next stint's start, the dataset isn't missing or removed. It's under its new name.
    end = stints.get(index + 1)?.start() else snapshots.size
    for number, span in stint.spans {
      invariant teller.is_sound(snapshots) and teller.removed_after == removed_after
      invariant changes_are_true(teller.events, archive)
      invariant teller.latest.at < end
      invariant number == stint.spans.size or teller.is_before(stint.spans[number])

      if span.from >= end { break }
      clipped = Span { ..span, through: min(span.through, end - 1) }
      teller.add_span(clipped, stint.path, snapshots, archive)
    }

    is_removed = teller.add_absence(stint, end, snapshots)
    next = stints.get(index + 1) else break
    if is_removed { teller.note(end, next.path, :reappeared) }
    if next.path != stint.path { teller.note(end, next.path, :renamed(stint.path)) }
  }

  teller.events
}

fn ever_finished_contents(stints: [Stint], snapshots: [Snapshot]) -> Set<Content> {
  proved require every stint in stints { stint.is_faithful(snapshots) }
  claim every content: Content {
    result.has(content) == evidence.has_finished_copy(stints, content, snapshots)
  }

  var found = Set<Content>()
  for stint in stints {
    for span in stint.spans {
      if span.state is :held(held) and held.is_finished { found.add(held.content) }
    }
  }

  found
}

// `latest` is the newest copy of the current version.
type Teller {
  removed_after: Patience,
  ever_finished: Set<Content>,
  versions: Versions,
  latest: Sighting,
  events: List<Event> = [],
}

spec fn Teller.is_sound(self, snapshots: [Snapshot]) -> Bool {
  evidence.version_after(@events) == @versions.current
    and shows_content(snapshots, @latest.at, @latest.path, @versions.current.content)
    and changes_are_shown(@events, snapshots)
    and removals_are_shown(@events, snapshots, @removed_after)
    and every event in @events {
      event.is_unconfirmed == event.what.is_unconfirmed(@ever_finished)
    }
}

// Whether a span comes after the latest copy, or else is the first span, which that copy is from.
spec fn Teller.is_before(self, span: Span) -> Bool {
  @latest.at < span.from
    or (@latest.at == span.from
      and span.state is :held(held)
      and held.content == @versions.current.content)
}

fn Teller.new(
  first: Sighting,
  take ever_finished: Set<Content>,
  removed_after: Patience,
) -> Teller {
  var teller = Teller {
    removed_after,
    ever_finished,
    versions: Versions.new(first.content, first.at),
    latest: first,
  }

  teller.note(first.at, first.path, :first_seen(teller.versions.current))
  teller
}

fn Teller.note(edit self, at: Position, path: Str, take what: Happening) {
  is_unconfirmed = what.is_unconfirmed(@ever_finished)
  @events.push(Event { at, through: at, path, what, is_unconfirmed })
}

fn Teller.note_span(edit self, span: Span, path: Str, take what: Happening) {
  @events.push(Event { at: span.from, through: span.through, path, what })
}

// Tells what became of a stint's dataset between its going and `end`. Returns whether it was
// removed.
fn Teller.add_absence(edit self, stint: Stint, end: Position, snapshots: [Snapshot]) -> Bool {
  // A path that's back takes up its dataset, unless another name already has.
  require end <= (stint.back_at else snapshots.size)
  proved require @is_sound(snapshots) and stint.ends_on_evidence(snapshots)
  claim @is_sound(snapshots)
    and @latest == old @latest
    and @versions.current == old @versions.current
  claim (old @events).is_prefix_of(@events)
    and every event in @events[(old @events.size)..] { event.what is not :changed(_) }

  gone_at = stint.gone_at else return false
  absence = absences.follow(stint.path, gone_at, end, snapshots, @removed_after)
  for doubt in absence.doubts { @events.push(doubt) }
  at = absence.removed_at else return false
  @note(at, stint.path, :removed(@latest.location(snapshots).path))
  true
}

fn Teller.add_span(edit self, span: Span, path: Str, snapshots: [Snapshot], archive: Archive) {
  proved require @is_sound(snapshots) and @is_before(span) and span.is_faithful(path, snapshots)
  claim if succeeds { @is_sound(snapshots) and @latest.at <= span.through }
  claim if succeeds {
    (old @events).is_prefix_of(@events) and changes_are_true(@events[(old @events.size)..], archive)
  }

  // A copy with the current version's contents is no change, whatever its inode or its time.
  claim if span.state is :held(held) and held.content == old @versions.current.content {
    succeeds and @events == old @events
  }

  // A copy with other contents is never passed over.
  claim if succeeds
      and span.state is :held(held)
      and held.content != old @versions.current.content {
    @events.size == old @events.size + 1 and @events[@events.size - 1].what is :changed(_)
  }

  (some(first), some(last)) = (span.first_sighting(path), span.last_sighting(path))
    else return @note_span(span, path, if span.state is :missing { :missing } else { :unreadable })

  earlier = @versions.current
  if first.content != earlier.content {
    (old_copy, new_copy) = (@latest.location(snapshots), first.location(snapshots))
    comparison = archive.compare(old_copy, new_copy)
    change = @versions.record(first.content, comparison, first.at, first.is_finished)
    revision = Revision {
      change,
      earlier,
      later: @versions.current,
      earlier_copy: old_copy.path,
      compared: proof_only(Copies { earlier: @latest, later: first, later_copy: new_copy.path }),
    }

    if change is :cut_short { return @note_span(span, path, :changed(revision)) }
    @note(first.at, path, :changed(revision))
  }

  if first.is_finished { @versions.note_finished_copy() }
  @latest = last
}
