// Joins stints into datasets, by finding where each stint that ends is taken up by a later one.
//
// A path that's there from one snapshot to the next is one stint, and so always one dataset. A
// publisher therefore can't hide a rewrite by keeping the old contents under another name. A
// removed path takes up its dataset when it comes back, so withdrawing it first doesn't help.
import cores
import ./archive { Archive }
import ./contents { Candidates, Content }
import ./lineage/links { Links }
import ./listing { Stamp }
import ./snapshots { Position, Snapshot }
import ./stints { Sighting, Stint, StintId }

// The ways in which a stint's files can show that it continues an earlier one, the best first.
table Rule      | crosses_removal: Bool {
  hard_link     | false
  moved_copy    | false
  renamed_copy  | false
  grown_copy    | false
  restored_copy | true
}

// A rule joins two stints that give the same clue.
type Clue = file(Stamp) | named_content(Text, Content) | content(Content)

fn Rule.clue(self, sighting: Sighting) -> Clue? {
  match self {
    :hard_link => :file(sighting.stamp)
    _ if sighting.content.size == 0 => none  // Being empty doesn't make two files related.
    :moved_copy => :named_content(file_name(sighting.path), sighting.content)
    :renamed_copy | :grown_copy | :restored_copy => :content(sighting.content)
  }
}

// A clue, and whether the arrival's copy that gives it is in a finished snapshot.
data Lead { clue: Clue, is_finished: Bool }

fn Clue.in_copy(take self, sighting: Sighting) -> Lead {
  Lead { clue: self, is_finished: sighting.is_finished }
}

fn file_name(path: Str) -> Str { path.cut_last('/').1 else path }

// Where a stint's path arrives or departs, and the copies to recognize it by. There can be several,
// since the one that's nearest to that end may be a broken download.
data End {
  stint: StintId,
  at: Position,
  sightings: List<Sighting>,

  // Whether the last sighting says less than the others do. That's an arrival's finished copy if it
  // replaced the others and didn't just complete them, or a departure's last copy if it's cut
  // short.
  has_last_resort: Bool = false,

  // Those of a departure's sightings that don't start with its path's last finished copy. They may
  // be an error page, which a portal serves for every table alike.
  suspect: List<Sighting> = [],
}

fn arrival_of(index: Size, stint: Stint, snapshots: [Snapshot], archive: Archive) -> End {
  var end = End { stint: StintId(index), at: stint.start(), sightings: [stint.first_sighting()] }

  // Nothing has departed before the first snapshot, so that one's files aren't read for this.
  if end.at == 0 { return end }

  for span in stint.spans[1..] {
    fullest = end.sightings[end.sightings.size - 1]
    if fullest.is_finished { break }
    later = span.first_sighting(stint.path) else continue
    if is_start_of(fullest, later, snapshots, archive) {
      end.sightings.push(later)
    } else if later.is_finished {
      end.sightings.push(later)
      end.has_last_resort = true
    }
  }

  end
}

fn is_start_of(part: Sighting, longer: Sighting, snapshots: [Snapshot], archive: Archive) -> Bool {
  if part.content.size >= longer.content.size { return part.content == longer.content }
  comparison = archive.compare(part.location(snapshots), longer.location(snapshots))
  comparison.overlap.size == part.content.size
}

// For each stint whose path was in a finished snapshot before it started, finds the last such copy.
fn earlier_finished_copies(stints: [Stint]) -> Map<Size, Sighting> {
  var by_path = Map<Text, Sighting>(), found = Map<Size, Sighting>()
  for index, stint in stints {
    if by_path.get(stint.path) is some(earlier) { found[index] = earlier }
    if stint.back_at is none { continue }
    by_path[stint.path] = stint.last_finished_copy() else continue
  }

  found
}

// Returns none if the path is still there in the newest snapshot.
fn departure_of(
  index: Size,
  stint: Stint,
  earlier_finished: read Sighting?,
  snapshots: [Snapshot],
  archive: Archive,
) -> End? {
  present = stint.spans.last_where(span => span.state is not :missing)
    else panic("a stint's first span is held")
  if present.through == snapshots.size - 1 { return none }

  own_finished = stint.last_finished_copy()
  start = stint.spans.partition_point(span => span.through < (own_finished?.at else 0))
  copies = stint.spans[start..].filter_map(span => span.last_sighting(stint.path))
  var latest_version = copies[0]
  for later in copies[1..] {
    is_cut_short = later.content != latest_version.content
      and is_start_of(later, latest_version, snapshots, archive)
    if not is_cut_short { latest_version = later }
  }

  last = copies[copies.size - 1]
  var sightings: List<Sighting> = [latest_version]
  if own_finished is not none { sightings.push_unique(copies[0]) }
  sightings.push_unique(last)

  last_finished: Sighting? = if own_finished is none { earlier_finished } else { copies[0] }
  suspect = sightings.filter(sighting => {
    last_finished is some(finished) and not is_start_of(finished, sighting, snapshots, archive)
  })

  End {
    stint: StintId(index),
    at: present.through,
    sightings,
    has_last_resort: last != latest_version,
    suspect,
  }
}

// Returns each dataset as its stints, oldest first.
pub fn trace_datasets(
  stints: [Stint],
  snapshots: [Snapshot],
  archive: Archive,
) -> List<List<StintId>> {
  indexes = List.filled_by(stints.size, index => index)
  finished = earlier_finished_copies(stints)
  var tracer = Tracer {
    arrivals: cores.map(indexes, index => arrival_of(index, stints[index], snapshots, archive)),
    departures: cores
      .map(
        indexes,
        index => departure_of(index, stints[index], finished.get(index), snapshots, archive),
      )
      .filter_map(end => end),
  }

  // The last match in the list is the one that's taken, so this makes ties go to the first path.
  tracer.departures.sort_by(end => stints[Int(end.stint)].path[..])
  tracer.departures.reverse()
  tracer.departures.sort_by_int(end => end.at)
  for index, end in tracer.departures { tracer.departure_indexes[end.stint] = index }

  // A period runs through the next complete snapshot. No rename crosses into another period, but
  // what's removed in one decides which paths can be renames in the later ones.
  for at, snapshot in snapshots {
    if snapshot.is_complete() or at == snapshots.size - 1 {
      tracer.trace_period(at, stints, snapshots, archive)
    }
  }

  // Contents come last, since a removed dataset goes to its own path even if that's back later.
  var rest = Joiner { arrivals: take tracer.arrivals, departures: take tracer.departures }
  var links = take tracer.links
  rest.arrivals.retain(end => not links.has_predecessor(end.stint))
  rest.departures.retain(end => not links.has_successor(end.stint))
  rest.join(snapshots, archive, across_removals: true)
  links.add_all(rest.links)
  rest.arrivals.map(end => links.chain_from(end.stint))
}

// How many of a Tracer's arrivals and departures have been dealt with.
data Progress { arrived: Size = 0, departed: Size = 0 }

// Indexes into a Tracer's arrivals and departures.
data EndIndexes { arrivals: List<Size> = [], departures: List<Size> = [] }

// Both lists have all of the archive's ends, oldest first. An arrival's index is its stint's.
type Tracer {
  arrivals: List<End>,
  departures: List<End>,
  // This finds each stint's departure, if it has one.
  departure_indexes: Map<StintId, Size> = Map(),
  traced: Progress = Progress {},
  links: Links = Links.new(),
  removed: Map<Text, Size> = Map(),  // This finds the departure of each path that isn't back yet.

  // Only comebacks need this, so it's brought up to date when it's used.
  by_content: Map<Clue, EndIndexes> = Map(),
  indexed: Progress = Progress {},
}

// Joins the next period's renames, and its comebacks, which are the arrivals at removed paths.
fn Tracer.trace_period(
  edit self,
  through: Position,
  stints: [Stint],
  snapshots: [Snapshot],
  archive: Archive,
) {
  until = Progress {
    arrived: @arrivals.partition_point(end => end.at <= through),
    departed: @departures.partition_point(end => end.at < through),
  }

  var comebacks = Map<StintId, End>()  // This has each one's stint, and where its path departed.
  for end in @arrivals[@traced.arrived..until.arrived] {
    index = @removed.swap_remove(stints[Int(end.stint)].path) else continue
    comebacks[end.stint] = @departures[index]
  }

  // A comeback can be a rename only if its dataset had already reappeared under another name.
  var renames = @renames(until, comebacks, snapshots, archive)
  reappeared = @reappearances_before(comebacks, renames.arrivals, until, snapshots, archive)
  var still_removed = copy comebacks
  still_removed.retain((_, departure) => @next_stint(departure.stint, reappeared) is none)
  if still_removed.size < comebacks.size {
    renames = @renames(until, still_removed, snapshots, archive)
  }

  @links.add_all(renames.links)

  // A reappearance that freed a path for a rename has to stand. Its arrival is still unjoined,
  // since letting comebacks compete can only take renames away from the other arrivals.
  for comeback, departure in comebacks {
    if @links.has_predecessor(comeback) and reappeared.successor(departure.stint) is some(later) {
      @links.add(departure.stint, later)
    }
  }

  @join_skipped(renames.arrivals.filter(end => end.at < through and not comebacks.has(end.stint)))

  // This comes before the comebacks, so that a path can still return to a dataset that one takes.
  for index in @traced.departed..until.departed {
    stint = @departures[index].stint
    if stints[Int(stint)].gone_at is not none and not @links.has_successor(stint) {
      @removed[stints[Int(stint)].path] = index
    }
  }

  // Of the paths that are back on one day, the one that a dataset had last goes first.
  unjoined = comebacks.keys().filter(stint => not @links.has_predecessor(stint))
  for stint in unjoined.sorted_by(stint => (@arrivals[Int(stint)].at, -comebacks[stint].at)) {
    @join_comeback(comebacks[stint].stint, stint, reappeared)
  }

  @traced = until
}

// Works out the next period's renames, leaving out some of its comebacks.
fn Tracer.renames(
  self,
  until: Progress,
  left_out: Map<StintId, End>,
  snapshots: [Snapshot],
  archive: Archive,
) -> Joiner {
  var joiner = Joiner {
    arrivals: @arrivals[@traced.arrived..until.arrived].filter(end => not left_out.has(end.stint)),
    departures: @departures[@traced.departed..until.departed],
  }

  joiner.join(snapshots, archive, across_removals: false)
  joiner
}

// A link or a file's name can make a rename skip paths that had the same contents in between. This
// puts them back, trying for each unjoined arrival the rename that left last.
fn Tracer.join_skipped(edit self, arrivals: [End]) {
  var waiting = Waiting {}, departed = @traced.departed
  for arrival in arrivals {
    if @links.has_predecessor(arrival.stint) { continue }
    while @departures.get(departed) is some(departure) and departure.at < arrival.at {
      waiting.add(departure, :renamed_copy)
      departed += 1
    }

    found = waiting.find(arrival.leads_given(:renamed_copy), earlier => {
      @links.successor(earlier) is some(next) and @arrivals[Int(next)].at > arrival.at
    })

    if found is some(earlier) { _ = @merge(earlier, arrival.stint) }
  }
}

// Makes `newcomer` continue `earlier`, and puts what followed either of them in order of time.
// Returns false and changes nothing if two of those stints overlap, or if any further link would be
// between different contents.
fn Tracer.merge(edit self, earlier: StintId, newcomer: StintId) -> Bool {
  var new_links = Links.new(), from = earlier, to = newcomer
  loop {
    index = @departure_indexes.get(from) else return false
    departure = @departures[index]
    arrival = @arrivals[Int(to)]
    if departure.at >= arrival.at { return false }
    if to != newcomer and not departure.has_contents_of(arrival) { return false }
    new_links.add(from, to)

    displaced = @links.successor(from) else break
    (from, to) = (to, displaced)
    while @links.successor(from) is some(next)
        and @arrivals[Int(next)].at <= @arrivals[Int(to)].at {
      from = next
    }
  }

  @links.add_all(new_links)
  true
}

// Continues a removed path's dataset from the last name that it has had since. If it's still there
// under another name, the path takes it back, unless an earlier comeback has settled that move.
fn Tracer.join_comeback(edit self, removed: StintId, comeback: StintId, reappeared: Links) {
  var moves = Links.new(), latest = removed
  while @next_stint(latest, reappeared) is some(next)
      and @arrivals[Int(next)].at < @arrivals[Int(comeback)].at {
    moves.add(latest, next)
    latest = next
  }

  if @merge(latest, comeback) {
    @links.add_all(moves)
  } else if not @links.has_successor(removed) {
    @links.add(removed, comeback)
  }
}

// Returns a stint's successor, or else where it has reappeared, unless that's been joined since.
fn Tracer.next_stint(self, stint: StintId, reappeared: Links) -> StintId? {
  if @links.successor(stint) is some(next) { return next }
  later = try reappeared.successor(stint)
  if @links.has_predecessor(later) { none } else { later }
}

// Returns the reappearances of the comebacks' datasets so far, as successors that aren't linked
// yet. `newcomers` are the period's arrivals that are neither comebacks nor renames.
fn Tracer.reappearances_before(
  edit self,
  comebacks: Map<StintId, End>,
  newcomers: [End],
  until: Progress,
  snapshots: [Snapshot],
  archive: Archive,
) -> Links {
  if comebacks.is_empty() { return Links.new() }
  @index_contents(until)
  var joiner = @loose_ends_like(comebacks.keys().flat_map(comeback => {
    @contents_seen_again(comebacks[comeback].stint, before: @arrivals[Int(comeback)].at)
  }))

  joiner.arrivals.extend(newcomers)
  for comeback, departure in comebacks {
    joiner.deadlines[departure.stint] = @arrivals[Int(comeback)].at
  }

  joiner.join(snapshots, archive, across_removals: true)
  joiner.links
}

// Returns the earlier periods' unjoined ends that have these contents, or that they lead to through
// other contents of the same datasets. The rest can't affect how those are joined, and would take
// quadratic time to try.
fn Tracer.loose_ends_like(edit self, take pending: List<Clue>) -> Joiner {
  var arrivals = Set<Size>(), departures = Set<Size>(), searched = Set<Clue>()
  while pending.pop() is some(content) {
    if not searched.add(content) { continue }
    alike = @loose_ends_with(content)
    for index in alike.arrivals {
      if not arrivals.add(index) { continue }
      pending.append(@arrivals[index].contents())
      if @last_departure(StintId(index)) is some(departure) { pending.append(departure.contents()) }
    }

    for index in alike.departures {
      if departures.add(index) { pending.append(@departures[index].contents()) }
    }
  }

  arrivals.retain(index => index < @traced.arrived)
  departures.retain(index => index < @traced.departed)
  Joiner {
    arrivals: arrivals.keys().sorted().map(index => @arrivals[index]),
    departures: departures.keys().sorted().map(index => @departures[index]),
  }
}

// Forgets the ends that these contents can no longer join, and returns the others.
fn Tracer.loose_ends_with(edit self, content: Clue) -> EndIndexes {
  edit alike = @by_content.get(content) else return EndIndexes {}
  alike.departures.retain(index => not @links.has_successor(@departures[index].stint))
  alike.arrivals.retain(index => {
    not @links.has_predecessor(StintId(index))
      and alike.departures.first() is some(first)
      and @departures[first].at < @arrivals[index].at
  })

  alike
}

// Returns none if the last stint that's linked after this one is still there.
fn Tracer.last_departure(self, stint: StintId) -> read End? {
  @departures[try @departure_indexes.get(@links.last_from(stint))]
}

// Returns those of the contents that a stint's dataset left with that some path has arrived with
// since. A table that was simply away has none, which saves a search.
fn Tracer.contents_seen_again(self, stint: StintId, before: Position) -> List<Clue> {
  departure = @last_departure(stint) else return []
  departure.contents().filter(content => {
    alike = (@by_content.get(content) else return false).arrivals
    next = alike.get(alike.partition_point(index => @arrivals[index].at <= departure.at))
    next is some(index) and @arrivals[index].at < before
  })
}

fn Tracer.index_contents(edit self, until: Progress) {
  for index in @indexed.arrived..until.arrived {
    if @links.has_predecessor(StintId(index)) { continue }
    for content in @arrivals[index].contents() {
      @by_content.get_or_insert(content, EndIndexes {}).arrivals.push(index)
    }
  }

  for index in @indexed.departed..until.departed {
    if @links.has_successor(@departures[index].stint) { continue }
    for content in @departures[index].contents() {
      @by_content.get_or_insert(content, EndIndexes {}).departures.push(index)
    }
  }

  @indexed = until
}

// A heading alone is shared by unrelated tables, so it takes a row too to recognize one.
const min_lines_to_recognize = 2

// What the paths last held that have left and aren't yet removed.
type InTransit { contents: Candidates = Candidates.new() }

fn InTransit.add(edit self, departure: End) {
  for sighting in departure.sightings {
    if sighting.content.lines >= min_lines_to_recognize { @contents.add(sighting.content) }
  }
}

// Returns the contents in transit that each of one snapshot's arrivals starts with.
fn InTransit.beginnings_of(
  self,
  arrivals: [End],
  snapshots: [Snapshot],
  archive: Archive,
  is_last_resort: Bool,
) -> List<List<Lead>> {
  if @contents.is_empty() { return List.filled(arrivals.size, []) }

  // The longest comes first. An arrival's fullest copy starts with all that its earlier ones do.
  cores.map(arrivals, end => {
    copies = end.copies(is_last_resort).last_items(1 + Int(end.has_last_resort and is_last_resort))
    var found = List<Lead>()
    for sighting in copies {
      starts = archive.beginnings_among(sighting.location(snapshots), @contents)
      for start in reverse starts { found.push(Clue.content(start).in_copy(sighting)) }
    }

    found
  })
}

// Both lists of ends are oldest first, and have only those that aren't joined yet.
type Joiner {
  arrivals: List<End>,
  departures: List<End>,
  deadlines: Map<StintId, Position> = Map(),  // These stints' successors have to start before then.
  links: Links = Links.new(),
}

// Finds either reappearances, or the renames among one period's ends. Every rule is tried before
// any of their last resorts.
fn Joiner.join(edit self, snapshots: [Snapshot], archive: Archive, across_removals: Bool) {
  rules = Rule.all.filter(rule => rule.crosses_removal == across_removals)
  for rule in rules { @apply(rule, snapshots, archive, is_last_resort: false) }

  if not @has_last_resorts() { return }  // This saves reading files again.
  for rule in rules { @apply(rule, snapshots, archive, is_last_resort: true) }
}

fn Joiner.has_last_resorts(self) -> Bool {
  @arrivals.any(end => end.has_last_resort) or @departures.any(end => end.has_last_resort)
}

// Joins each arrival to the latest departure before it that accepts one of its leads.
fn Joiner.apply(
  edit self,
  rule: Rule,
  snapshots: [Snapshot],
  archive: Archive,
  is_last_resort: Bool,
) {
  var waiting = Waiting {}, in_transit = InTransit {}, departed = 0
  unjoined = replace(edit @arrivals, [])
  for arrivals in unjoined.chunks_by(end => end.at) {
    now = arrivals[0].at
    while @departures.get(departed) is some(departure) and departure.at < now {
      waiting.add(departure, rule, is_last_resort)
      if rule == :grown_copy { in_transit.add(departure) }
      departed += 1
    }

    beginnings = in_transit.beginnings_of(arrivals, snapshots, archive, is_last_resort)
    for index, arrival in arrivals {
      leads = arrival.leads_given(rule, is_last_resort) + beginnings[index]
      found = waiting.find(leads, earlier => {
        not @links.has_successor(earlier) and now < (@deadlines.get(earlier) else snapshots.size)
      })

      if found is some(earlier) {
        @links.add(earlier, arrival.stint)
      } else {
        @arrivals.push(arrival)
      }
    }
  }

  @departures.retain(end => not @links.has_successor(end.stint))
}

fn End.copies(self, is_last_resort: Bool) -> [Sighting] {
  @sightings[..@sightings.size - Int(@has_last_resort and not is_last_resort)]
}

// This is for an arrival.
fn End.leads_given(self, rule: Rule, is_last_resort: Bool = false) -> List<Lead> {
  @copies(is_last_resort).filter_map(sighting => rule.clue(sighting)?.in_copy(sighting))
}

// This is for a departure. A suspect copy can match only one in a finished snapshot.
fn End.leads_accepted(self, rule: Rule, is_last_resort: Bool = false) -> List<Lead> {
  var leads = List<Lead>()
  for sighting in @copies(is_last_resort) {
    clue = rule.clue(sighting) else continue
    if not @suspect.has(sighting) { leads.push(Lead { clue, is_finished: false }) }
    leads.push(Lead { clue, is_finished: true })
  }

  leads
}

fn End.has_contents_of(self, arrival: End) -> Bool {
  accepted = @leads_accepted(:renamed_copy)
  arrival.leads_given(:renamed_copy).any(lead => accepted.has(lead))
}

fn End.contents(self) -> List<Clue> {
  @sightings.filter_map(sighting => Rule.restored_copy.clue(sighting))
}

// The stints that have departed and accept each lead, oldest first.
type Waiting { by_lead: Map<Lead, List<StintId>> = Map() }

fn Waiting.add(edit self, departure: End, rule: Rule, is_last_resort: Bool = false) {
  for lead in departure.leads_accepted(rule, is_last_resort) {
    @by_lead.get_or_insert(lead, []).push(departure.stint)
  }
}

// A stint that isn't eligible now never will be, so it's dropped. That keeps the work linear, even
// if thousands of files have the same contents.
fn Waiting.find(edit self, leads: [Lead], is_eligible: fn(StintId) -> Bool) -> StintId? {
  for lead in leads {
    edit candidates = @by_lead.get(lead) else continue
    while candidates.last() is some(stint) {
      if is_eligible(stint) { return stint }
      _ = candidates.pop()
    }
  }

  none
}
