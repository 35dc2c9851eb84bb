// Settles comebacks, which are the arrivals at removed paths.
//
// A comeback continues its path's dataset, ahead of any rename. But if that dataset has already
// reappeared under another name, the path is free, and another table's rename can take it.
import ../contents { Content }
import ../snapshots { Position }
import ../stints { StintId, Tracker }
import ./ends { Arrival, Ends, Period }
import ./links { Links }
import ./loose_ends { LooseEnds }
import ./matching
import ./splicing

// The last stint of each removed path that isn't back yet.
pub type RemovedPaths { by_path: Map<Text, StintId> = Map() }

pub fn RemovedPaths.new() -> RemovedPaths { RemovedPaths {} }

// Adds the paths that were gone by the end of a period, and that no link continues.
pub fn RemovedPaths.add(edit self, period: Period, links: Links, ends: Ends, tracker: Tracker) {
  for departure in ends.departures_in(period) {
    stint = tracker.stints[departure.stint]
    if stint.gone_at is not none and not links.has_successor(departure.stint) {
      @by_path[stint.path] = departure.stint
    }
  }
}

pub fn RemovedPaths.take_comebacks(edit self, arrivals: [Arrival], tracker: Tracker) -> Comebacks {
  var comebacks = Comebacks {}
  for arrival in arrivals {
    removed = @by_path.swap_remove(tracker.stints[arrival.stint].path) else continue
    comebacks.removed_before[arrival.stint] = removed
  }

  comebacks
}

// One period's comebacks.
pub type Comebacks {
  // This has each comeback's stint, and the one that was removed from its path.
  removed_before: Map<StintId, StintId> = Map(),

  // Where their datasets have reappeared. One of these links stands only if a comeback rests on it.
  reappeared: Links = Links.new(),
}

pub fn Comebacks.has(self, stint: StintId) -> Bool { @removed_before.has(stint) }

pub fn Comebacks.is_empty(self) -> Bool { @removed_before.is_empty() }

// Finds where each comeback's dataset had reappeared before it. `newcomers` are the period's
// arrivals that are neither comebacks nor renames.
pub fn Comebacks.find_reappearances(
  edit self,
  newcomers: [Arrival],
  period: Period,
  edit loose_ends: LooseEnds,
  links: Links,
  ends: Ends,
) {
  loose_ends.catch_up(period.through, links, ends)
  var deadlines = Map<StintId, Position>(), seen_again = List<Content>()
  for comeback, removed in @removed_before {
    back_at = ends.arrival(comeback).at
    deadlines[removed] = back_at
    departure = ends.departure(links.last_from(removed)) else continue
    seen_again.append(loose_ends.contents_seen_again(departure, before: back_at, ends))
  }

  var (arrivals, departures) = loose_ends.related_to(seen_again, before: period.from, links, ends)
  arrivals.extend(newcomers)
  @reappeared = matching.reappearances(arrivals, departures, deadlines)
}

// Returns the comebacks whose datasets have gone on under other names.
pub fn Comebacks.at_free_paths(self, links: Links) -> Set<StintId> {
  Set.of(
    @removed_before.keys()
      .filter(comeback => @next_stint(@removed_before[comeback], links) is not none)
  )
}

// A reappearance that freed a path for a rename has to stand. Its arrival is still unjoined, since
// letting comebacks compete can only take renames away from the other arrivals.
pub fn Comebacks.keep_freeing_reappearances(self, edit links: Links) {
  for comeback, removed in @removed_before {
    if links.has_predecessor(comeback) and @reappeared.successor(removed) is some(later) {
      links.add(removed, later)
    }
  }
}

// Joins each comeback that isn't a rename to its path's dataset.
pub fn Comebacks.join_to_datasets(self, edit links: Links, ends: Ends) {
  var unjoined = @removed_before.keys().filter(comeback => not links.has_predecessor(comeback))

  // Of the paths that are back on one day, the one that a dataset had last goes first.
  unjoined.sort_by(stint => (ends.arrival(stint).at, -ends.left_at(@removed_before[stint])))
  for comeback in unjoined { @join(comeback, edit links, ends) }
}

// Continues a removed path's dataset from the last name that it has had since. If it's still there
// under another name, the path takes it back, unless an earlier comeback has settled that move.
fn Comebacks.join(self, comeback: StintId, edit links: Links, ends: Ends) {
  removed = @removed_before[comeback]
  var moves = Links.new(), latest = removed
  while @next_stint(latest, links) is some(next)
      and ends.arrival(next).at < ends.arrival(comeback).at {
    moves.add(latest, next)
    latest = next
  }

  if splicing.merge(edit links, latest, comeback, ends) {
    links.add_all(moves)
  } else if not links.has_successor(removed) {
    links.add(removed, comeback)
  }
}

// Returns a stint's successor, or else where it has reappeared, unless that's been joined since.
fn Comebacks.next_stint(self, stint: StintId, links: Links) -> StintId? {
  if links.successor(stint) is some(next) { return next }
  later = try @reappeared.successor(stint)
  if links.has_predecessor(later) { none } else { later }
}
