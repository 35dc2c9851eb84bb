// Joins stints into datasets, by finding where each stint that ends is taken up by a later one.
//
// A path that's there from one snapshot to the next is one stint, and so always one dataset. A
// publisher therefore can't hide a rewrite by keeping the old contents under another name. A
// removed path takes up its dataset when it comes back, so withdrawing it first doesn't help.
//
// This file has the plan, and lineage/ has the steps:
// 1. Find where each stint arrives and departs, and the copies to recognize it by.
// 2. Go through the archive a period at a time, linking renames and the paths that come back.
// 3. Link what's left by its contents. This is last, since a removed dataset goes to its own path
//    even if that's back later.
import ./archive { Archive }
import ./lineage/comebacks { Comebacks, RemovedPaths }
import ./lineage/ends { Arrival, Ends, Period }
import ./lineage/links { Links }
import ./lineage/loose_ends { LooseEnds }
import ./lineage/matching
import ./lineage/splicing
import ./snapshots { Snapshot }
import ./stints { StintId, Tracker }

// Returns each dataset as its stints, oldest first.
pub fn trace_datasets(tracker: Tracker, archive: Archive) -> List<List<StintId>> {
  var tracer = Tracer { ends: ends.of(tracker, archive) }
  for period in periods_of(tracker.snapshots) { tracer.trace_period(period, tracker, archive) }

  all = Period { from: 0, through: tracker.snapshots.size - 1 }
  tracer.join_reappearances(all)
  tracer.chains_starting_in(all)
}

// A period runs through the next complete snapshot, or else the newest. No rename crosses into
// another period, but what's removed in one decides which paths can be renames in the later ones.
fn periods_of(snapshots: [Snapshot]) -> List<Period> {
  var periods = List<Period>(), from = 0
  for at, snapshot in snapshots {
    if snapshot.is_complete() or at == snapshots.size - 1 {
      periods.push(Period { from, through: at })
      from = at + 1
    }
  }

  periods
}

type Tracer {
  ends: Ends,
  links: Links = Links.new(),
  removed: RemovedPaths = RemovedPaths.new(),
  loose_ends: LooseEnds = LooseEnds.new(),
}

// Each step takes only what the ones before it have left unjoined, so their order is their rank.
fn Tracer.trace_period(edit self, period: Period, tracker: Tracker, archive: Archive) {
  // 1. Set aside the comebacks, which are the arrivals at removed paths.
  var comebacks = @removed.take_comebacks(@ends.arrivals_in(period), tracker)
  others = @ends.arrivals_in(period).filter(arrival => not comebacks.has(arrival.stint))

  // 2. Link the renames, and whatever freed a path for one.
  renames = @find_renames(period, others, edit comebacks, tracker.snapshots, archive)
  @links.add_all(renames)
  comebacks.keep_freeing_reappearances(edit @links)

  // 3. Put back the names that those renames skipped.
  splicing.join_skipped(edit @links, others, period, @ends)

  // 4. Note the removed paths now, so that one can still return to a dataset that step 5 takes.
  @removed.add(period, @links, @ends, tracker)

  // 5. Give the other comebacks their paths' datasets.
  comebacks.join_to_datasets(edit @links, @ends)
}

// A comeback can be a rename only if its dataset has reappeared, and an arrival can be that
// reappearance only if it isn't a rename. So the other arrivals are matched alone at first. Only if
// what's left of them frees a path are they matched again, with that comeback competing.
fn Tracer.find_renames(
  edit self,
  period: Period,
  others: [Arrival],
  edit comebacks: Comebacks,
  snapshots: [Snapshot],
  archive: Archive,
) -> Links {
  departures = @ends.departures_in(period)
  renames = matching.renames(others, departures, snapshots, archive)
  if comebacks.is_empty() { return renames }

  newcomers = others.filter(arrival => not renames.has_predecessor(arrival.stint))
  comebacks.find_reappearances(newcomers, period, edit @loose_ends, @links, @ends)
  freed = comebacks.at_free_paths(@links)
  if freed.is_empty() { return renames }

  competing = @ends.arrivals_in(period)
    .filter(arrival => not comebacks.has(arrival.stint) or freed.has(arrival.stint))
  matching.renames(competing, departures, snapshots, archive)
}

fn Tracer.join_reappearances(edit self, period: Period) {
  reappearances = matching.reappearances(
    @ends.arrivals_in(period).filter(arrival => not @links.has_predecessor(arrival.stint)),
    @ends.departures_in(period).filter(departure => not @links.has_successor(departure.stint)),
  )

  @links.add_all(reappearances)
}

fn Tracer.chains_starting_in(self, period: Period) -> List<List<StintId>> {
  @ends.arrivals_in(period).filter_map(arrival => {
    if @links.has_predecessor(arrival.stint) { none } else { @links.chain_from(arrival.stint) }
  })
}
