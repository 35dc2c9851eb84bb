// Joins stints into datasets, by finding where each stint that ends is taken up by a later one.
//
// A path that's there from one snapshot to the next is one stint, and so always one dataset. A
// publisher therefore can't hide a rewrite by keeping the old contents under another name. A
// removed path takes up its dataset when it comes back, so withdrawing it first doesn't help.
import ./archive { Archive }
import ./lineage/ends { Arrival, Ends, Period }
import ./lineage/links { Links }
import ./lineage/loose_ends { LooseEnds }
import ./lineage/matching
import ./lineage/splicing
import ./snapshots { Position, Snapshot }
import ./stints { StintId, Tracker }

// Returns each dataset as its stints, oldest first.
pub fn trace_datasets(tracker: Tracker, archive: Archive) -> List<List<StintId>> {
  snapshots = tracker.snapshots
  var tracer = Tracer { ends: ends.of(tracker, archive) }, from = 0

  // A period runs through the next complete snapshot. No rename crosses into another period, but
  // what's removed in one decides which paths can be renames in the later ones.
  for at, snapshot in snapshots {
    if snapshot.is_complete() or at == snapshots.size - 1 {
      tracer.trace_period(Period { from, through: at }, tracker, archive)
      from = at + 1
    }
  }

  // Contents come last, since a removed dataset goes to its own path even if that's back later.
  all = Period { from: 0, through: snapshots.size - 1 }
  var links = take tracer.links
  links.add_all(
    matching.reappearances(
      tracer.ends.arrivals_in(all).filter(end => not links.has_predecessor(end.stint)),
      tracer.ends.departures_in(all).filter(end => not links.has_successor(end.stint)),
    )
  )

  tracer.ends.arrivals_in(all).filter_map(end => {
    if links.has_predecessor(end.stint) { none } else { links.chain_from(end.stint) }
  })
}

type Tracer {
  ends: Ends,
  links: Links = Links.new(),
  // This finds the last stint of each path that isn't back yet.
  removed: Map<Text, StintId> = Map(),
  loose_ends: LooseEnds = LooseEnds.new(),
}

// Joins the next period's renames, and its comebacks, which are the arrivals at removed paths.
fn Tracer.trace_period(edit self, period: Period, tracker: Tracker, archive: Archive) {
  snapshots = tracker.snapshots
  var comebacks = Map<StintId, StintId>()  // This has each one's stint, and its path's last.
  for end in @ends.arrivals_in(period) {
    comebacks[end.stint] = @removed.swap_remove(tracker.stints[end.stint].path) else continue
  }

  // A comeback can be a rename only if its dataset had already reappeared under another name.
  var renames = @renames(period, comebacks, snapshots, archive)
  newcomers = @ends.arrivals_in(period)
    .filter(end => not comebacks.has(end.stint) and not renames.has_predecessor(end.stint))
  reappeared = @reappearances_before(comebacks, newcomers, period)
  var still_removed = copy comebacks
  still_removed.retain((_, removed) => @next_stint(removed, reappeared) is none)
  if still_removed.size < comebacks.size {
    renames = @renames(period, still_removed, snapshots, archive)
  }

  @links.add_all(renames)

  // A reappearance that freed a path for a rename has to stand. Its arrival is still unjoined,
  // since letting comebacks compete can only take renames away from the other arrivals.
  for comeback, removed in comebacks {
    if @links.has_predecessor(comeback) and reappeared.successor(removed) is some(later) {
      @links.add(removed, later)
    }
  }

  splicing.join_skipped(
    edit @links,
    @ends.arrivals_in(period).filter(end => not comebacks.has(end.stint)),
    period,
    @ends,
  )

  // This comes before the comebacks, so that a path can still return to a dataset that one takes.
  for departure in @ends.departures_in(period) {
    stint = tracker.stints[departure.stint]
    if stint.gone_at is not none and not @links.has_successor(departure.stint) {
      @removed[stint.path] = departure.stint
    }
  }

  // Of the paths that are back on one day, the one that a dataset had last goes first.
  unjoined = comebacks.keys().filter(stint => not @links.has_predecessor(stint))
  for stint in unjoined.sorted_by(
    stint => (@ends.arrival(stint).at, -@ends.left_at(comebacks[stint]))
  ) {
    @join_comeback(comebacks[stint], stint, reappeared)
  }
}

// Works out the next period's renames, leaving out some of its comebacks.
fn Tracer.renames(
  self,
  period: Period,
  left_out: Map<StintId, StintId>,
  snapshots: [Snapshot],
  archive: Archive,
) -> Links {
  arrivals = @ends.arrivals_in(period).filter(end => not left_out.has(end.stint))
  matching.renames(arrivals, @ends.departures_in(period), snapshots, archive)
}

// Continues a removed path's dataset from the last name that it has had since. If it's still there
// under another name, the path takes it back, unless an earlier comeback has settled that move.
fn Tracer.join_comeback(edit self, removed: StintId, comeback: StintId, reappeared: Links) {
  var moves = Links.new(), latest = removed
  while @next_stint(latest, reappeared) is some(next)
      and @ends.arrival(next).at < @ends.arrival(comeback).at {
    moves.add(latest, next)
    latest = next
  }

  if splicing.merge(edit @links, latest, comeback, @ends) {
    @links.add_all(moves)
  } else if not @links.has_successor(removed) {
    @links.add(removed, comeback)
  }
}

// Returns a stint's successor, or else where it has reappeared, unless that's been joined since.
fn Tracer.next_stint(self, stint: StintId, reappeared: Links) -> StintId? {
  if @links.successor(stint) is some(next) { return next }
  later = try reappeared.successor(stint)
  if @links.has_predecessor(later) { none } else { later }
}

// Returns the reappearances of the comebacks' datasets so far, as successors that aren't linked
// yet. `newcomers` are the period's arrivals that are neither comebacks nor renames.
fn Tracer.reappearances_before(
  edit self,
  comebacks: Map<StintId, StintId>,
  newcomers: [Arrival],
  period: Period,
) -> Links {
  if comebacks.is_empty() { return Links.new() }
  @loose_ends.catch_up(period.through, @links, @ends)
  seen_again = comebacks.keys().flat_map(comeback => {
    departure = @ends.departure(@links.last_from(comebacks[comeback])) else return []
    @loose_ends.contents_seen_again(departure, @ends.arrival(comeback).at, @ends)
  })

  var (arrivals, departures) = @loose_ends.related_to(seen_again, period.from, @links, @ends)
  arrivals.extend(newcomers)
  var deadlines = Map<StintId, Position>()
  for comeback, removed in comebacks { deadlines[removed] = @ends.arrival(comeback).at }
  matching.reappearances(arrivals, departures, deadlines)
}
