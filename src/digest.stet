// Picks out of a survey what a volunteer should look at: altered history, and the failed
// collections that may hide more of it.
import time { Date }
import ./history { Event, Happening }
import ./snapshots { Position, Snapshot }
import ./survey { Dataset, Survey }

pub type Fault = no_snapshot | unfinished | unreadable | unmarked | empty

// Consecutive collections that failed in one way. The ends are snapshots' names, or else dates.
pub data Outage { from: Text, through: Text, fault: Fault }

pub data Digest {
  alterations: List<Event>,
  outages: List<Outage>,
  unsettled: List<Event>,  // This has the last event of each dataset whose fate isn't known yet.
}

pub fn of(surveyed: Survey, since: Date?) -> Digest {
  // Altered history has each event that belongs there once, and no other, oldest first.
  claim is_permutation(
    result.alterations,
    altered_history(surveyed.datasets, surveyed.snapshots, since),
  )
  claim is_oldest_first(result.alterations)

  newest = surveyed.snapshots.size - 1
  in_doubt = surveyed.datasets.filter_map(dataset => unsettled_event(dataset, newest))
  Digest {
    alterations: alterations(surveyed, since),
    outages: outages(surveyed.snapshots, since),
    unsettled: (in_doubt + surveyed.unidentified).sorted_by(event => event.path[..]),
  }
}

// Whether bytes that had been published were changed or withdrawn. A reappearance counts, so that a
// removal isn't shown without its end.
fn is_alteration(what: Happening) -> Bool {
  match what {
    :changed(revision) => match revision.change {
      :rewritten(_) | :returned => true
      :added(lengthens_last_line) => lengthens_last_line
      :cut_short => false
    }
    :removed(_) | :reappeared => true
    :first_seen(_) | :renamed(_) | :absent | :missing | :unreadable => false
  }
}

// The same rule for claims. It doesn't call is_alteration, so a slip there breaks their proofs.
spec fn must_be_listed(what: Happening) -> Bool {
  what is :removed(_) | :reappeared
    or (what is :changed(revision) and revision.change is :rewritten(_) | :returned | :added(true))
}

spec fn is_too_old(event: Event, snapshots: [Snapshot], since: Date?) -> Bool {
  since is some(date) and snapshots.get(event.at) is some(snapshot) and snapshot.date < date
}

spec fn altered_history(datasets: [Dataset], snapshots: [Snapshot], since: Date?) -> [Event] {
  datasets.flat_map(dataset => {
    dataset.events.filter(
      event => must_be_listed(event.what) and not is_too_old(event, snapshots, since)
    )
  })
}

spec fn is_oldest_first(events: [Event]) -> Bool {
  every later in 0..events.size {
    every earlier in 0..later { events[earlier].at <= events[later].at }
  }
}

fn alterations(surveyed: Survey, since: Date?) -> List<Event> {
  claim is_permutation(result, altered_history(surveyed.datasets, surveyed.snapshots, since))
  claim is_oldest_first(result)

  var found = List<Event>()
  for index, dataset in surveyed.datasets {
    invariant found == altered_history(surveyed.datasets[..index], surveyed.snapshots, since)

    found.append(
      dataset.events.filter(
        event => is_alteration(event.what) and surveyed.is_since(event.at, since)
      )
    )
  }

  found.sorted_by(event => event.at)
}

fn unsettled_event(dataset: Dataset, newest: Position) -> Event? {
  last = try dataset.events.last()

  // Coming back unchanged isn't an event, so even the last one may be over.
  if last.through < newest { return none }
  is_cut_short = last.what is :changed(revision) and revision.change is :cut_short
  if is_cut_short or last.what is :absent | :missing | :unreadable { last } else { none }
}

fn fault_of(snapshot: Snapshot) -> Fault? {
  if snapshot.is_complete() { return none }
  if not snapshot.problems.is_empty() { return :unreadable }
  match snapshot.collection {
    :unfinished => :unfinished
    :unmarked => :unmarked
    :finished => :empty
  }
}

fn outages(snapshots: [Snapshot], since: Date?) -> List<Outage> {
  var found = List<Outage>()
  var ongoing: Fault? = none
  for at, snapshot in snapshots {
    if since is some(date) and snapshot.date < date { continue }
    if at > 0 and gap_between(snapshots[at - 1].date, snapshot.date, since) is some(gap) {
      found.push(gap)
      ongoing = none
    }

    fault = fault_of(snapshot)
    if fault is some(today) {
      if fault == ongoing {
        found[found.size - 1].through = snapshot.name
      } else {
        found.push(Outage { from: snapshot.name, through: snapshot.name, fault: today })
      }
    }

    ongoing = fault
  }

  found
}

fn gap_between(earlier: Date, later: Date, since: Date?) -> Outage? {
  var first = try earlier.plus_days(1)
  if since is some(date) and date > first { first = date }
  last = try later.plus_days(-1)
  if first > last { return none }
  Outage { from: "{first}", through: "{last}", fault: :no_snapshot }
}
