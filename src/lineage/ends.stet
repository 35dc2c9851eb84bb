// Finds where each stint's path arrives and departs, and chooses the copies to recognize it by.
// There can be several, since the one that's nearest to that end may be a broken download.
import cores
import ../archive { Archive }
import ../contents { Content }
import ../snapshots { Position, Snapshot }
import ../stints { Sighting, Stint, StintId, Tracker }

// Matching goes in two rounds, and the second adds the copies that say less than the others do. Few
// ends have such a copy, so it's kept in a Box.
pub type Round = first | last_resort

// `at` is the stint's first snapshot.
pub data Arrival {
  stint: StintId,
  at: Position,

  // The first copy, and each that completes the one before, until one is finished.
  copies: List<Sighting>,

  // The first finished copy, if it replaced those and didn't just complete them. It's a last
  // resort.
  replacement: Box<Sighting>? = none,
}

// `at` is the snapshot after the last one that had the path.
pub data Departure {
  stint: StintId,
  at: Position,

  // The latest version, and the stint's last finished copy.
  copies: List<PartingCopy>,

  // The last copy of all, if it's only the start of the latest version. It's a last resort.
  cut_short: Box<PartingCopy>? = none,
}

// A copy is suspect if it doesn't start with its path's last finished copy. It may be an error
// page, which a portal serves for every table alike.
pub data PartingCopy { sighting: Sighting, is_suspect: Bool }

pub fn Arrival.copies_in(self, round: Round) -> List<read Sighting> {
  var found = List<read Sighting>()
  for sighting in @copies { found.push(sighting) }
  if round == :last_resort and @replacement is some(sighting) { found.push(sighting) }
  found
}

pub fn Departure.copies_in(self, round: Round) -> List<read PartingCopy> {
  var found = List<read PartingCopy>()
  for parting in @copies { found.push(parting) }
  if round == :last_resort and @cut_short is some(parting) { found.push(parting) }
  found
}

// This and the next leave out empty contents, which show nothing.
pub fn Arrival.contents(self) -> List<Content> {
  @copies_in(:last_resort).map(sighting => sighting.content).filter(content => content.size > 0)
}

pub fn Departure.contents(self) -> List<Content> {
  @copies_in(:last_resort)
    .map(parting => parting.sighting.content)
    .filter(content => content.size > 0)
}

pub fn Departure.is_before(self, arrival: Arrival) -> Bool { @at <= arrival.at }

// Consecutive snapshots.
pub data Period { from: Position, through: Position }

type DepartureId = index of Ends.departures

// All of an archive's ends. Every list of them, here and in the other modules, is oldest first.
pub type Ends {
  arrivals: List<Arrival>,  // These are in the stints' order.
  departures: List<Departure>,
  departure_ids: SideTable<StintId, DepartureId?>,
}

pub fn of(tracker: Tracker, archive: Archive) -> Ends {
  snapshots = tracker.snapshots
  ids = List.filled_by(tracker.stints.size, index => StintId(index))
  earlier = earlier_finished_copies(tracker)
  arrivals = cores.map(ids, id => arrival_of(id, tracker.stints[id], snapshots, archive))
  var departures = cores
    .map(ids, id => departure_of(id, tracker.stints[id], earlier.get(id), snapshots, archive))
    .filter_map(departure => departure)

  // The last match in the list is the one that's taken, so this makes ties go to the first path.
  departures.sort_by(departure => tracker.stints[departure.stint].path[..])
  departures.reverse()
  departures.sort_by_int(departure => departure.at)

  var departure_ids = SideTable<StintId, DepartureId?>.filled(tracker.stints, none)
  for index, departure in departures { departure_ids[departure.stint] = DepartureId(index) }
  Ends { arrivals, departures, departure_ids }
}

pub fn Ends.arrival(self, stint: StintId) -> read Arrival { @arrivals[Int(stint)] }

// Returns none if the path is still there in the newest snapshot.
pub fn Ends.departure(self, stint: StintId) -> read Departure? {
  @departures[try @departure_ids[stint]]
}

// Takes a stint that's known to have departed.
pub fn Ends.left_at(self, stint: StintId) -> Position {
  @departure(stint)?.at else panic("the stint has departed")
}

pub fn Ends.arrivals_in(self, period: Period) -> [Arrival] {
  start = @arrivals.partition_point(arrival => arrival.at < period.from)
  @arrivals[start..@arrivals.partition_point(arrival => arrival.at <= period.through)]
}

pub fn Ends.departures_in(self, period: Period) -> [Departure] {
  start = @departures.partition_point(departure => departure.at < period.from)
  @departures[start..@departures.partition_point(departure => departure.at <= period.through)]
}

pub fn Ends.arrivals_of(self, stints: Set<StintId>) -> List<Arrival> {
  stints.keys().sorted().map(stint => @arrival(stint))
}

pub fn Ends.departures_of(self, stints: Set<StintId>) -> List<Departure> {
  stints.filter_map(stint => @departure_ids[stint]).sorted().map(id => @departures[id])
}

fn arrival_of(id: StintId, stint: Stint, snapshots: [Snapshot], archive: Archive) -> Arrival {
  var arrival = Arrival { stint: id, at: stint.start(), copies: [stint.first_sighting()] }

  // Nothing has departed before the first snapshot, so that one's files aren't read for this.
  if arrival.at == 0 { return arrival }

  for span in stint.spans[1..] {
    fullest = arrival.copies[arrival.copies.size - 1]
    if fullest.is_finished { break }
    later = span.first_sighting(stint.path) else continue
    if is_start_of(fullest, later, snapshots, archive) {
      arrival.copies.push(later)
    } else if later.is_finished {
      arrival.replacement = Box.of(later)
      break
    }
  }

  arrival
}

// For each stint whose path was in a finished snapshot before it started, finds the last such copy.
fn earlier_finished_copies(tracker: Tracker) -> Map<StintId, Sighting> {
  var by_path = Map<Text, Sighting>(), found = Map<StintId, Sighting>()
  for id: StintId, stint in tracker.stints {
    if by_path.get(stint.path) is some(earlier) { found[id] = earlier }
    if stint.back_at is none { continue }
    by_path[stint.path] = stint.last_finished_copy() else continue
  }

  found
}

fn departure_of(
  id: StintId,
  stint: Stint,
  earlier_finished: read Sighting?,
  snapshots: [Snapshot],
  archive: Archive,
) -> Departure? {
  present = stint.spans.last_where(span => span.state is not :missing)
    else panic("a stint's first span is held")
  if present.through == snapshots.size - 1 { return none }

  // These start with the stint's last finished copy, if it has one.
  own_finished = stint.last_finished_copy()
  start = stint.spans.partition_point(span => span.through < (own_finished?.at else 0))
  recent = stint.spans[start..].filter_map(span => span.last_sighting(stint.path))
  latest = latest_version(recent, snapshots, archive)
  last = recent[recent.size - 1]

  finished: Sighting? = if own_finished is none { earlier_finished } else { own_finished }
  var departure = Departure {
    stint: id,
    at: present.through + 1,
    copies: [parting_copy(latest, finished, snapshots, archive)],
  }

  if own_finished is some(sighting) and sighting != latest {
    departure.copies.push(PartingCopy { sighting, is_suspect: false })
  }

  if last != latest {
    departure.cut_short = Box.of(parting_copy(last, finished, snapshots, archive))
  }

  departure
}

// Returns the last of a path's copies that isn't cut short.
fn latest_version(copies: [Sighting], snapshots: [Snapshot], archive: Archive) -> Sighting {
  var latest = copies[0]
  for later in copies[1..] {
    is_cut_short =
      later.content != latest.content and is_start_of(later, latest, snapshots, archive)
    if not is_cut_short { latest = later }
  }

  latest
}

fn parting_copy(
  sighting: Sighting,
  last_finished: Sighting?,
  snapshots: [Snapshot],
  archive: Archive,
) -> PartingCopy {
  is_suspect =
    last_finished is some(finished) and not is_start_of(finished, sighting, snapshots, archive)
  PartingCopy { sighting, is_suspect }
}

fn is_start_of(part: Sighting, longer: Sighting, snapshots: [Snapshot], archive: Archive) -> Bool {
  if part.content.size >= longer.content.size { return part.content == longer.content }
  comparison = archive.compare(part.location(snapshots), longer.location(snapshots))
  comparison.overlap.size == part.content.size
}
