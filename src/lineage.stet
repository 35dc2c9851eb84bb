// Joins stints into datasets, by finding where each stint that ends is taken up by a later one.
//
// A path that's there from one snapshot to the next is one stint, and so always one dataset. A
// publisher therefore can't hide a rewrite by keeping the old contents under another name. A
// removed path takes up its dataset when it comes back, so withdrawing it first doesn't help.
import cores
import ./archive { Archive }
import ./contents { Candidates, Content }
import ./lineage/ends { Arrival, Departure, Ends, Period, Round }
import ./lineage/links { Links }
import ./listing { Stamp }
import ./snapshots { Position, Snapshot }
import ./stints { Sighting, StintId, Tracker }

// The ways in which a stint's files can show that it continues an earlier one, the best first.
table Rule      | crosses_removal: Bool {
  hard_link     | false
  moved_copy    | false
  renamed_copy  | false
  grown_copy    | false
  restored_copy | true
}

// A rule joins two stints that give the same clue.
type Clue = file(Stamp) | named_content(Text, Content) | content(Content)

fn Rule.clue(self, sighting: Sighting) -> Clue? {
  match self {
    :hard_link => :file(sighting.stamp)
    _ if sighting.content.size == 0 => none  // Being empty doesn't make two files related.
    :moved_copy => :named_content(file_name(sighting.path), sighting.content)
    :renamed_copy | :grown_copy | :restored_copy => :content(sighting.content)
  }
}

// A clue, and whether the arrival's copy that gives it is in a finished snapshot.
data Lead { clue: Clue, is_finished: Bool }

fn Clue.in_copy(take self, sighting: Sighting) -> Lead {
  Lead { clue: self, is_finished: sighting.is_finished }
}

fn file_name(path: Str) -> Str { path.cut_last('/').1 else path }

// Returns each dataset as its stints, oldest first.
pub fn trace_datasets(tracker: Tracker, archive: Archive) -> List<List<StintId>> {
  snapshots = tracker.snapshots
  var tracer = Tracer { ends: ends.of(tracker, archive) }, from = 0

  // A period runs through the next complete snapshot. No rename crosses into another period, but
  // what's removed in one decides which paths can be renames in the later ones.
  for at, snapshot in snapshots {
    if snapshot.is_complete() or at == snapshots.size - 1 {
      tracer.trace_period(Period { from, through: at }, tracker, archive)
      from = at + 1
    }
  }

  // Contents come last, since a removed dataset goes to its own path even if that's back later.
  all = Period { from: 0, through: snapshots.size - 1 }
  var links = take tracer.links
  var rest = Joiner {
    arrivals: tracer.ends.arrivals_in(all).filter(end => not links.has_predecessor(end.stint)),
    departures: tracer.ends.departures_in(all).filter(end => not links.has_successor(end.stint)),
  }

  rest.join(snapshots, archive, across_removals: true)
  links.add_all(rest.links)
  rest.arrivals.map(end => links.chain_from(end.stint))
}

// The stints that arrive or depart with some contents, oldest first.
data Alike { arriving: List<StintId> = [], departing: List<StintId> = [] }

type Tracer {
  ends: Ends,
  links: Links = Links.new(),
  // This finds the last stint of each path that isn't back yet.
  removed: Map<Text, StintId> = Map(),

  // Only comebacks need this, so it's brought up to date when it's used.
  by_content: Map<Content, Alike> = Map(),
  indexed_until: Position = 0,
}

// Joins the next period's renames, and its comebacks, which are the arrivals at removed paths.
fn Tracer.trace_period(edit self, period: Period, tracker: Tracker, archive: Archive) {
  snapshots = tracker.snapshots
  var comebacks = Map<StintId, StintId>()  // This has each one's stint, and its path's last.
  for end in @ends.arrivals_in(period) {
    comebacks[end.stint] = @removed.swap_remove(tracker.stints[end.stint].path) else continue
  }

  // A comeback can be a rename only if its dataset had already reappeared under another name.
  var renames = @renames(period, comebacks, snapshots, archive)
  reappeared = @reappearances_before(comebacks, renames.arrivals, period, snapshots, archive)
  var still_removed = copy comebacks
  still_removed.retain((_, removed) => @next_stint(removed, reappeared) is none)
  if still_removed.size < comebacks.size {
    renames = @renames(period, still_removed, snapshots, archive)
  }

  @links.add_all(renames.links)

  // A reappearance that freed a path for a rename has to stand. Its arrival is still unjoined,
  // since letting comebacks compete can only take renames away from the other arrivals.
  for comeback, removed in comebacks {
    if @links.has_predecessor(comeback) and reappeared.successor(removed) is some(later) {
      @links.add(removed, later)
    }
  }

  @join_skipped(
    renames.arrivals.filter(end => end.at < period.through and not comebacks.has(end.stint)),
    period,
  )

  // This comes before the comebacks, so that a path can still return to a dataset that one takes.
  for departure in @ends.departures_in(period) {
    stint = tracker.stints[departure.stint]
    if stint.gone_at is not none and not @links.has_successor(departure.stint) {
      @removed[stint.path] = departure.stint
    }
  }

  // Of the paths that are back on one day, the one that a dataset had last goes first.
  unjoined = comebacks.keys().filter(stint => not @links.has_predecessor(stint))
  for stint in unjoined.sorted_by(
    stint => (@ends.arrival(stint).at, -@ends.left_at(comebacks[stint]))
  ) {
    @join_comeback(comebacks[stint], stint, reappeared)
  }
}

// Works out the next period's renames, leaving out some of its comebacks.
fn Tracer.renames(
  self,
  period: Period,
  left_out: Map<StintId, StintId>,
  snapshots: [Snapshot],
  archive: Archive,
) -> Joiner {
  var joiner = Joiner {
    arrivals: @ends.arrivals_in(period).filter(end => not left_out.has(end.stint)),
    departures: @ends.departures_in(period),
  }

  joiner.join(snapshots, archive, across_removals: false)
  joiner
}

// A link or a file's name can make a rename skip paths that had the same contents in between. This
// puts them back, trying for each unjoined arrival the rename that left last.
fn Tracer.join_skipped(edit self, arrivals: [Arrival], period: Period) {
  var waiting = Waiting {}, departed = 0
  for arrival in arrivals {
    if @links.has_predecessor(arrival.stint) { continue }
    while @ends.departures_in(period).get(departed) is some(departure)
        and departure.is_before(arrival) {
      waiting.add(departure, :renamed_copy)
      departed += 1
    }

    found = waiting.find(leads_given(arrival, :renamed_copy), earlier => {
      @links.successor(earlier) is some(next) and @ends.arrival(next).at > arrival.at
    })

    if found is some(earlier) { _ = @merge(earlier, arrival.stint) }
  }
}

// Makes `newcomer` continue `earlier`, and puts what followed either of them in order of time.
// Returns false and changes nothing if two of those stints overlap, or if any further link would be
// between different contents.
fn Tracer.merge(edit self, earlier: StintId, newcomer: StintId) -> Bool {
  var new_links = Links.new(), from = earlier, to = newcomer
  loop {
    departure = @ends.departure(from) else return false
    arrival = @ends.arrival(to)
    if not departure.is_before(arrival) { return false }
    if to != newcomer and not have_same_contents(departure, arrival) { return false }
    new_links.add(from, to)

    displaced = @links.successor(from) else break
    (from, to) = (to, displaced)
    while @links.successor(from) is some(next) and @ends.arrival(next).at <= @ends.arrival(to).at {
      from = next
    }
  }

  @links.add_all(new_links)
  true
}

// Continues a removed path's dataset from the last name that it has had since. If it's still there
// under another name, the path takes it back, unless an earlier comeback has settled that move.
fn Tracer.join_comeback(edit self, removed: StintId, comeback: StintId, reappeared: Links) {
  var moves = Links.new(), latest = removed
  while @next_stint(latest, reappeared) is some(next)
      and @ends.arrival(next).at < @ends.arrival(comeback).at {
    moves.add(latest, next)
    latest = next
  }

  if @merge(latest, comeback) {
    @links.add_all(moves)
  } else if not @links.has_successor(removed) {
    @links.add(removed, comeback)
  }
}

// Returns a stint's successor, or else where it has reappeared, unless that's been joined since.
fn Tracer.next_stint(self, stint: StintId, reappeared: Links) -> StintId? {
  if @links.successor(stint) is some(next) { return next }
  later = try reappeared.successor(stint)
  if @links.has_predecessor(later) { none } else { later }
}

// Returns the reappearances of the comebacks' datasets so far, as successors that aren't linked
// yet. `newcomers` are the period's arrivals that are neither comebacks nor renames.
fn Tracer.reappearances_before(
  edit self,
  comebacks: Map<StintId, StintId>,
  newcomers: [Arrival],
  period: Period,
  snapshots: [Snapshot],
  archive: Archive,
) -> Links {
  if comebacks.is_empty() { return Links.new() }
  @index_contents(period.through)
  var joiner = @loose_ends_like(
    comebacks.keys().flat_map(comeback => {
      @contents_seen_again(comebacks[comeback], before: @ends.arrival(comeback).at)
    }),
    period,
  )

  joiner.arrivals.extend(newcomers)
  for comeback, removed in comebacks { joiner.deadlines[removed] = @ends.arrival(comeback).at }

  joiner.join(snapshots, archive, across_removals: true)
  joiner.links
}

// Returns the earlier periods' unjoined ends that have these contents, or that they lead to through
// other contents of the same datasets. The rest can't affect how those are joined, and would take
// quadratic time to try.
fn Tracer.loose_ends_like(edit self, take pending: List<Content>, period: Period) -> Joiner {
  var arriving = Set<StintId>(), departing = Set<StintId>(), searched = Set<Content>()
  while pending.pop() is some(content) {
    if not searched.add(content) { continue }
    alike = @loose_ends_with(content)
    for stint in alike.arriving {
      if not arriving.add(stint) { continue }
      pending.append(@ends.arrival(stint).contents())
      if @last_departure(stint) is some(departure) { pending.append(departure.contents()) }
    }

    for stint in alike.departing {
      if departing.add(stint) and @ends.departure(stint) is some(departure) {
        pending.append(departure.contents())
      }
    }
  }

  arriving.retain(stint => @ends.arrival(stint).at < period.from)
  departing.retain(stint => @ends.left_at(stint) < period.from)
  Joiner { arrivals: @ends.arrivals_of(arriving), departures: @ends.departures_of(departing) }
}

// Forgets the ends that these contents can no longer join, and returns the others.
fn Tracer.loose_ends_with(edit self, content: Content) -> Alike {
  edit alike = @by_content.get(content) else return Alike {}
  alike.departing.retain(stint => not @links.has_successor(stint))
  alike.arriving.retain(stint => {
    not @links.has_predecessor(stint)
      and alike.departing.first() is some(first)
      and @ends.left_at(first) <= @ends.arrival(stint).at
  })

  alike
}

// Returns none if the last stint that's linked after this one is still there.
fn Tracer.last_departure(self, stint: StintId) -> read Departure? {
  @ends.departure(@links.last_from(stint))
}

// Returns those of the contents that a stint's dataset left with that some path has arrived with
// since. A table that was simply away has none, which saves a search.
fn Tracer.contents_seen_again(self, stint: StintId, before: Position) -> List<Content> {
  departure = @last_departure(stint) else return []
  departure.contents().filter(content => {
    alike = (@by_content.get(content) else return false).arriving
    next = alike.get(alike.partition_point(other => not departure.is_before(@ends.arrival(other))))
    next is some(other) and @ends.arrival(other).at < before
  })
}

fn Tracer.index_contents(edit self, through: Position) {
  period = Period { from: @indexed_until, through }
  for arrival in @ends.arrivals_in(period) {
    if @links.has_predecessor(arrival.stint) { continue }
    for content in arrival.contents() {
      @by_content.get_or_insert(content, Alike {}).arriving.push(arrival.stint)
    }
  }

  for departure in @ends.departures_in(period) {
    if @links.has_successor(departure.stint) { continue }
    for content in departure.contents() {
      @by_content.get_or_insert(content, Alike {}).departing.push(departure.stint)
    }
  }

  @indexed_until = through + 1
}

// A heading alone is shared by unrelated tables, so it takes a row too to recognize one.
const min_lines_to_recognize = 2

// What the paths last held that have left and aren't yet removed.
type InTransit { contents: Candidates = Candidates.new() }

fn InTransit.add(edit self, departure: Departure) {
  for content in departure.contents() {
    if content.lines >= min_lines_to_recognize { @contents.add(content) }
  }
}

// Returns the contents in transit that each of one snapshot's arrivals starts with.
fn InTransit.beginnings_of(
  self,
  arrivals: [Arrival],
  snapshots: [Snapshot],
  archive: Archive,
  round: Round,
) -> List<List<Lead>> {
  if @contents.is_empty() { return List.filled(arrivals.size, []) }

  // The longest comes first. An arrival's fullest copy starts with all that its earlier ones do.
  cores.map(arrivals, end => {
    copies = end.copies_in(round)
    var found = List<Lead>()
    for sighting in copies[end.copies.size - 1..] {
      starts = archive.beginnings_among(sighting.location(snapshots), @contents)
      for start in reverse starts { found.push(Clue.content(start).in_copy(sighting)) }
    }

    found
  })
}

// Both lists of ends are oldest first, and have only those that aren't joined yet.
type Joiner {
  arrivals: List<Arrival>,
  departures: List<Departure>,
  deadlines: Map<StintId, Position> = Map(),  // These stints' successors have to start before then.
  links: Links = Links.new(),
}

// Finds either reappearances, or the renames among one period's ends. Every rule is tried before
// any of their last resorts.
fn Joiner.join(edit self, snapshots: [Snapshot], archive: Archive, across_removals: Bool) {
  rules = Rule.all.filter(rule => rule.crosses_removal == across_removals)
  for rule in rules { @apply(rule, snapshots, archive, :first) }

  if not @has_last_resorts() { return }  // This saves reading files again.
  for rule in rules { @apply(rule, snapshots, archive, :last_resort) }
}

fn Joiner.has_last_resorts(self) -> Bool {
  @arrivals.any(end => end.replacement is not none)
    or @departures.any(end => end.cut_short is not none)
}

// Joins each arrival to the latest departure before it that accepts one of its leads.
fn Joiner.apply(edit self, rule: Rule, snapshots: [Snapshot], archive: Archive, round: Round) {
  var waiting = Waiting {}, in_transit = InTransit {}, departed = 0
  unjoined = replace(edit @arrivals, [])
  for arrivals in unjoined.chunks_by(end => end.at) {
    now = arrivals[0].at
    while @departures.get(departed) is some(departure) and departure.at <= now {
      waiting.add(departure, rule, round)
      if rule == :grown_copy { in_transit.add(departure) }
      departed += 1
    }

    beginnings = in_transit.beginnings_of(arrivals, snapshots, archive, round)
    for index, arrival in arrivals {
      leads = leads_given(arrival, rule, round) + beginnings[index]
      found = waiting.find(leads, earlier => {
        not @links.has_successor(earlier) and now < (@deadlines.get(earlier) else snapshots.size)
      })

      if found is some(earlier) {
        @links.add(earlier, arrival.stint)
      } else {
        @arrivals.push(arrival)
      }
    }
  }

  @departures.retain(end => not @links.has_successor(end.stint))
}

fn leads_given(arrival: Arrival, rule: Rule, round: Round = :first) -> List<Lead> {
  arrival.copies_in(round).filter_map(sighting => rule.clue(sighting)?.in_copy(sighting))
}

// A suspect copy can match only a finished one.
fn leads_accepted(departure: Departure, rule: Rule, round: Round = :first) -> List<Lead> {
  var leads = List<Lead>()
  for parting in departure.copies_in(round) {
    clue = rule.clue(parting.sighting) else continue
    if not parting.is_suspect { leads.push(Lead { clue, is_finished: false }) }
    leads.push(Lead { clue, is_finished: true })
  }

  leads
}

fn have_same_contents(departure: Departure, arrival: Arrival) -> Bool {
  accepted = leads_accepted(departure, :renamed_copy)
  leads_given(arrival, :renamed_copy).any(lead => accepted.has(lead))
}

// The stints that have departed and accept each lead, oldest first.
type Waiting { by_lead: Map<Lead, List<StintId>> = Map() }

fn Waiting.add(edit self, departure: Departure, rule: Rule, round: Round = :first) {
  for lead in leads_accepted(departure, rule, round) {
    @by_lead.get_or_insert(lead, []).push(departure.stint)
  }
}

// A stint that isn't eligible now never will be, so it's dropped. That keeps the work linear, even
// if thousands of files have the same contents.
fn Waiting.find(edit self, leads: [Lead], is_eligible: fn(StintId) -> Bool) -> StintId? {
  for lead in leads {
    edit candidates = @by_lead.get(lead) else continue
    while candidates.last() is some(stint) {
      if is_eligible(stint) { return stint }
      _ = candidates.pop()
    }
  }

  none
}
