// Follows each path from snapshot to snapshot. This is the one place that decides a path is gone.
import ./archive { Location, Scan }
import ./contents { Content }
import ./listing { Stamp }
import ./snapshots { Position, Snapshot, shows_absence, shows_content }

// The stamps are those of the copies in a span's first and last snapshots. A copy is finished if a
// finished snapshot holds it. Any other may be a broken download or an error page.
pub data Held { content: Content, is_finished: Bool, first_stamp: Stamp, last_stamp: Stamp }

pub type State =
  | held(Held)
  | unreadable  // The name is there, but its bytes couldn't be read.
  | missing     // The name wasn't found, in a snapshot that isn't complete.

// Consecutive snapshots in which a path was in one state. So memory grows with the number of
// changes, and not with the number of days.
pub data Span { from: Position, through: Position, state: State }

// A path's life from the snapshot in which it's first read, until a complete one lacks it. Its
// first span is always held. `back_at` is where the path's next stint starts.
pub data Stint {
  path: Text,
  spans: List<Span>,
  gone_at: Position? = none,
  back_at: Position? = none,
}

pub fn Stint.start(self) -> Position { @spans[0].from }

pub spec fn Stint.ends_on_evidence(self, snapshots: [Snapshot]) -> Bool {
  if @gone_at is some(gone_at) {
    shows_absence(snapshots, gone_at, @path)
      and (@back_at else snapshots.size) <= snapshots.size
      and every at in gone_at..(@back_at else snapshots.size) { snapshots[at].has_no_copy(@path) }
  } else {
    @back_at is none
  }
}

// Whether the spans are in order, and each snapshot of a held one has just those contents. Those
// snapshots are all finished if it says so, and otherwise none is.
pub spec fn Stint.is_faithful(self, snapshots: [Snapshot]) -> Bool {
  @spans.size > 0
    and (every index in 1..@spans.size { @spans[index].from == @spans[index - 1].through + 1 })
    and every span in @spans { span.is_faithful(@path, snapshots) }
}

pub spec fn Span.is_faithful(self, path: Str, snapshots: [Snapshot]) -> Bool {
  @from <= @through < snapshots.size
    and if @state is :held(held) {
      every at in @from..=@through {
        shows_content(snapshots, at, path, held.content)
          and (snapshots[at].collection == :finished) == held.is_finished
      }
    } else {
      true
    }
}

spec fn Stint.reaches(self, position: Int) -> Bool {
  @gone_at is none and @spans.last() is some(last) and last.through == position
}

spec fn Stint.is_away(self, path: Str) -> Bool {
  @path == path and @gone_at is not none and @back_at is none
}

// A path's copy in one snapshot.
pub data Sighting { at: Position, path: Text, content: Content, is_finished: Bool, stamp: Stamp }

pub fn Sighting.location(self, snapshots: [Snapshot]) -> Location {
  Location { path: "{snapshots[@at].name}/{@path}", stamp: @stamp }
}

pub fn Span.first_sighting(self, path: Str) -> Sighting? {
  :held(Held { content, is_finished, first_stamp, .. }) = @state else return none
  Sighting { at: @from, path, content, is_finished, stamp: first_stamp }
}

pub fn Span.last_sighting(self, path: Str) -> Sighting? {
  :held(Held { content, is_finished, last_stamp, .. }) = @state else return none
  Sighting { at: @through, path, content, is_finished, stamp: last_stamp }
}

pub fn Stint.first_sighting(self) -> Sighting {
  @spans[0].first_sighting(@path) else panic("a stint's first span is held")
}

pub fn Stint.last_finished_copy(self) -> Sighting? {
  span = try @spans.last_where(span => span.state is :held(held) and held.is_finished)
  span.last_sighting(@path)
}

pub type StintId = index of Tracker.stints

pub type Tracker {
  pub readonly snapshots: List<Snapshot> = [],
  pub readonly stints: List<Stint> = [],  // These are in order of first snapshot, and then of path.
  ongoing: Map<Text, Size> = Map(),       // This finds the stint of each path that isn't gone.
  gone: Map<Text, Size> = Map(),          // This finds the last stint of each other path.

  // The newest snapshot's unreadable files that are in no stint, and since when each has been so.
  pub readonly unread_since: Map<Text, Position> = Map(),
}
  claim every stint in @stints { stint.ends_on_evidence(@snapshots) }
  claim every stint in @stints { stint.is_faithful(@snapshots) }
  claim every path, index in @ongoing {
    index < @stints.size
      and @stints[index].path == path
      and @stints[index].reaches(@snapshots.size - 1)
  }
  claim every path, index in @gone {
    index < @stints.size and @stints[index].is_away(path) and not @ongoing.has(path)
  }
  claim every index, stint in @stints {
    if stint.is_away(stint.path) { @gone.get(stint.path) == index }
  }

pub fn Tracker.new() -> Tracker { Tracker {} }

// Snapshots have to be added oldest first.
pub fn Tracker.add(edit self, scan: Scan) {
  now = @snapshots.size
  new_paths = @paths_new_in(scan)
  @note_comebacks(new_paths)
  prove every path, _ in @gone { scan.snapshot.has_no_copy(path) }
  @snapshots.push(scan.snapshot)
  prove every stint in @stints { stint.ends_on_evidence(@snapshots) }
  unreadable = Set.of(scan.snapshot.problems.map(problem => problem.path))
  for path, index in @ongoing {
    invariant every stint in @stints { stint.ends_on_evidence(@snapshots) }
    invariant every stint in @stints { stint.is_faithful(@snapshots) }
    invariant every new_path in new_paths { not @gone.has(new_path) }
    invariant every other, at in @gone {
      if @ongoing.has(other) { @ongoing.get(other) == at }
    }

    invariant every other, at in @gone { at < @stints.size and @stints[at].is_away(other) }
    invariant every other, at in @ongoing {
      at < @stints.size
        and @stints[at].path == other
        and if _rest.has(other) {
          @stints[at].reaches(now - 1)
        } else {
          @stints[at].gone_at == now or @stints[at].reaches(now)
        }
    }

    state = state_in(scan, path, unreadable)
    if state is :missing and scan.snapshot.is_complete() {
      @stints[index].gone_at = now
      @gone[path] = index
    } else {
      @stints[index].extend(state, @snapshots)
    }
  }

  @ongoing.retain((_, index) => @stints[index].gone_at is none)
  prove every path, _ in @gone { not @ongoing.has(path) }

  @unread_since = @unread_outside_stints(scan.snapshot, now)

  for path in new_paths {
    invariant every stint in @stints { stint.ends_on_evidence(@snapshots) }
    invariant every stint in @stints { stint.is_faithful(@snapshots) }
    invariant every other, at in @gone {
      at < @stints.size and @stints[at].is_away(other) and not @ongoing.has(other)
    }

    @ongoing[path] = @stints.size
    span = Span { from: now, through: now, state: state_in(scan, path, unreadable) }
    @stints.push(Stint { path, spans: [span] })
  }
}

fn Tracker.paths_new_in(self, scan: Scan) -> List<Text> {
  claim every path: Text {
    result.has(path) == (scan.captures.has(path) and not @ongoing.has(path))
  }

  var new_paths = List<Text>()
  for path, _ in scan.captures {
    if not @ongoing.has(path) { new_paths.push(path) }
  }

  new_paths.sorted()
}

// Takes the new paths of the snapshot that's about to be added.
fn Tracker.note_comebacks(edit self, new_paths: [Text]) {
  claim every path in new_paths { not @gone.has(path) }
  claim identical(@ongoing, old @ongoing) and identical(@snapshots, old @snapshots)

  for done, path in new_paths {
    invariant every earlier in new_paths[..done] { not @gone.has(earlier) }

    index = @gone.swap_remove(path) else continue
    @stints[index].back_at = @snapshots.size
  }
}

fn Tracker.unread_outside_stints(self, snapshot: Snapshot, now: Position) -> Map<Text, Position> {
  unread =
    snapshot.problems.filter(problem => problem.is_dataset and not @ongoing.has(problem.path))
  Map.of(unread, problem => (problem.path, @unread_since.get(problem.path) else now))
}

fn state_in(scan: Scan, path: Str, unreadable: Set<Text>) -> State {
  capture = scan.captures.get(path) else {
    return if unreadable.has(path) { :unreadable } else { :missing }
  }

  :held(Held {
    content: capture.content,
    is_finished: scan.snapshot.is_finished(),
    first_stamp: capture.stamp,
    last_stamp: capture.stamp,
  })
}

// Records a path's state in the newest of the snapshots.
fn Stint.extend(edit self, state: State, snapshots: [Snapshot]) {
  proved require @is_faithful(snapshots) and @reaches(snapshots.size - 2)
  proved require state is not :held(_)
    or (state is :held(held)
      and shows_content(snapshots, snapshots.size - 1, @path, held.content)
      and held.is_finished == (snapshots[snapshots.size - 1].collection == :finished))
  claim @is_faithful(snapshots) and @reaches(snapshots.size - 1) and @path == old @path

  now = snapshots.size - 1
  edit last = @spans[@spans.size - 1]

  // Finished and unfinished snapshots never share a held span. What may have been a broken download
  // is then judged afresh once there's a finished copy, and the last of those keeps its stamp.
  if edit last.state is :held(held) {
    if state is :held(today)
        and today.content == held.content
        and today.is_finished == held.is_finished {
      held.last_stamp = today.last_stamp
      last.through = now
      return
    }
  } else if last.state == state {
    last.through = now
    return
  }

  @spans.push(Span { from: now, through: now, state })
}
