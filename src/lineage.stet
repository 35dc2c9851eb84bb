// Joins stints into datasets, by finding where each stint that ends is taken up by a later one.
//
// A path that's there from one snapshot to the next is one stint, and so always one dataset. A
// publisher therefore can't hide a rewrite by keeping the old contents under another name.
import cores
import ./archive { Archive }
import ./contents { Candidates, Content }
import ./listing { Stamp }
import ./snapshots { Position, Snapshot }
import ./stints { Sighting, Span, Stint }

// The ways in which a later stint can continue an earlier one, with the best evidence first.
table Rule      | crosses_removal: Bool {
  hard_link     | false
  moved_copy    | false
  renamed_copy  | false
  grown_copy    | false
  restored_path | true
  restored_copy | true
}

// A rule joins two stints that give the same clue.
type Clue = file(Stamp) | named_content(Text, Content) | content(Content) | path(Text)

fn Rule.clue(self, sighting: Sighting) -> Clue? {
  match self {
    :hard_link => :file(sighting.stamp)
    :restored_path => :path(sighting.path)
    _ if sighting.content.size == 0 => none  // Being empty doesn't make two files related.
    :moved_copy => :named_content(file_name(sighting.path), sighting.content)
    :renamed_copy | :grown_copy | :restored_copy => :content(sighting.content)
  }
}

fn file_name(path: Str) -> Str { path.cut_last('/').1 else path }

// Where a stint's path arrives or departs, and the copies to recognize it by. There can be several,
// since the one that's nearest to that end may be a broken download.
data End {
  stint: Size,
  at: Position,
  sightings: List<Sighting>,

  // Whether the last sighting says less than the others do. That's an arrival's whole copy if it
  // replaced the others and didn't just complete them, or a departure's last copy if it's cut
  // short.
  has_last_resort: Bool = false,
}

fn is_whole(span: Span, snapshots: [Snapshot]) -> Bool {
  span.state is :held(_) and snapshots[span.from].is_finished()
}

fn arrival_of(index: Size, stint: Stint, snapshots: [Snapshot], archive: Archive) -> End {
  var end = End { stint: index, at: stint.start(), sightings: [stint.first_sighting()] }

  // Nothing has departed before the first snapshot, so that one's files aren't read for this.
  if end.at == 0 { return end }

  for span in stint.spans[1..] {
    fullest = end.sightings[end.sightings.size - 1]
    if snapshots[fullest.at].is_finished() { break }
    later = span.first_sighting(stint.path) else continue
    if is_start_of(fullest, later, snapshots, archive) {
      end.sightings.push(later)
    } else if is_whole(span, snapshots) {
      end.sightings.push(later)
      end.has_last_resort = true
    }
  }

  end
}

fn is_start_of(part: Sighting, whole: Sighting, snapshots: [Snapshot], archive: Archive) -> Bool {
  if part.content.size >= whole.content.size { return part.content == whole.content }
  comparison = archive.compare(part.location(snapshots), whole.location(snapshots))
  comparison.overlap.size == part.content.size
}

// Returns none if the path is still there in the newest snapshot.
fn departure_of(index: Size, stint: Stint, snapshots: [Snapshot], archive: Archive) -> End? {
  present = stint.spans.last_where(span => span.state is not :missing)
    else panic("a stint's first span is held")
  if present.through == snapshots.size - 1 { return none }

  whole = stint.spans.find_last_where(span => is_whole(span, snapshots))
  copies = stint.spans[(whole else 0)..].filter_map(span => span.last_sighting(stint.path))
  var latest_version = copies[0]
  for later in copies[1..] {
    is_cut_short = later.content != latest_version.content
      and is_start_of(later, latest_version, snapshots, archive)
    if not is_cut_short { latest_version = later }
  }

  last = copies[copies.size - 1]
  var sightings: List<Sighting> = [latest_version]
  if whole is not none { sightings.push_unique(copies[0]) }
  sightings.push_unique(last)
  End { stint: index, at: present.through, sightings, has_last_resort: last != latest_version }
}

// Both lists of ends are oldest first, and have only those that aren't joined yet.
type Joiner { arrivals: List<End>, departures: List<End>, successors: Map<Size, Size> = Map() }

// Returns each dataset as the indexes of its stints, oldest first.
pub fn trace_datasets(
  stints: [Stint],
  snapshots: [Snapshot],
  archive: Archive,
) -> List<List<Size>> {
  indexes = List.filled_by(stints.size, index => index)
  var joiner = Joiner {
    arrivals: cores.map(indexes, index => arrival_of(index, stints[index], snapshots, archive)),
    departures: cores
      .map(indexes, index => departure_of(index, stints[index], snapshots, archive))
      .filter_map(end => end),
  }

  // The last match in the list is the one that's taken, so this makes ties go to the first path.
  joiner.departures.sort_by(end => stints[end.stint].path[..])
  joiner.departures.reverse()
  joiner.departures.sort_by_int(end => end.at)

  // Renames come before reappearances, and every rule for each is tried before its last resorts.
  for rules in Rule.all.chunks_by(rule => rule.crosses_removal) {
    for rule in rules {
      joiner.apply(rule, stints, snapshots, archive, is_last_resort: false)
    }

    if not joiner.has_last_resorts() { continue }  // This saves reading files again.
    for rule in rules {
      joiner.apply(rule, stints, snapshots, archive, is_last_resort: true)
    }
  }

  joiner.arrivals.map(end => joiner.chain_from(end.stint))
}

// A heading alone is shared by unrelated tables, so it takes a row too to recognize one.
const min_lines_to_recognize = 2

// What the paths last held that have left and aren't yet removed. The next complete snapshot
// removes them all at once.
type InTransit { contents: Candidates = Candidates.new(), gone_at: Position? = none }

// Departures have to be added oldest first.
fn InTransit.add(edit self, departure: End, gone_at: Position?) {
  if gone_at != @gone_at { self = InTransit { gone_at } }
  for sighting in departure.sightings {
    if sighting.content.lines >= min_lines_to_recognize { @contents.add(sighting.content) }
  }
}

// Returns the contents in transit that each of one snapshot's arrivals starts with.
fn InTransit.beginnings_of(
  self,
  arrivals: [End],
  snapshots: [Snapshot],
  archive: Archive,
  is_last_resort: Bool,
) -> List<List<Content>> {
  is_removed = @gone_at is some(at) and at < arrivals[0].at
  if is_removed or @contents.is_empty() { return List.filled(arrivals.size, []) }

  // The longest comes first. An arrival's fullest copy starts with all that its earlier ones do.
  cores.map(arrivals, end => {
    copies = end.copies(is_last_resort).last_items(1 + Int(end.has_last_resort and is_last_resort))
    var found = List<Content>()
    for sighting in copies {
      found.append(archive.beginnings_among(sighting.location(snapshots), @contents).reversed())
    }

    found
  })
}

fn Joiner.has_last_resorts(self) -> Bool {
  @arrivals.any(end => end.has_last_resort) or @departures.any(end => end.has_last_resort)
}

// Joins each arrival to the latest departure before it that gives the same clue.
fn Joiner.apply(
  edit self,
  rule: Rule,
  stints: [Stint],
  snapshots: [Snapshot],
  archive: Archive,
  is_last_resort: Bool,
) {
  var waiting = Map<Clue, List<Size>>(), in_transit = InTransit {}, departed = 0
  unjoined = replace(edit @arrivals, [])
  for arrivals in unjoined.chunks_by(end => end.at) {
    now = arrivals[0].at
    while @departures.get(departed) is some(departure) and departure.at < now {
      for clue in departure.clues(rule, is_last_resort) {
        waiting.get_or_insert(clue, []).push(departure.stint)
      }

      if rule == :grown_copy { in_transit.add(departure, stints[departure.stint].gone_at) }
      departed += 1
    }

    beginnings = in_transit.beginnings_of(arrivals, snapshots, archive, is_last_resort)
    for index, arrival in arrivals {
      clues =
        arrival.clues(rule, is_last_resort) + beginnings[index].map(start => Clue.content(start))
      found = pop_match(edit waiting, clues, earlier => {
        not @successors.has(earlier)
          and (rule.crosses_removal or not stints[earlier].is_gone_before(now))
      })

      if found is some(earlier) {
        @successors[earlier] = arrival.stint
      } else {
        @arrivals.push(arrival)
      }
    }
  }

  @departures.retain(end => not @successors.has(end.stint))
}

fn End.copies(self, is_last_resort: Bool) -> [Sighting] {
  @sightings[..@sightings.size - Int(@has_last_resort and not is_last_resort)]
}

fn End.clues(self, rule: Rule, is_last_resort: Bool) -> List<Clue> {
  @copies(is_last_resort).filter_map(sighting => rule.clue(sighting))
}

// A stint that isn't eligible now never will be, so it's dropped. That keeps the work linear, even
// if thousands of files have the same contents.
fn pop_match(
  edit waiting: Map<Clue, List<Size>>,
  clues: [Clue],
  is_eligible: fn(Size) -> Bool,
) -> Size? {
  for clue in clues {
    edit candidates = waiting.get(clue) else continue
    while candidates.pop() is some(stint) {
      if is_eligible(stint) { return stint }
    }
  }

  none
}

fn Joiner.chain_from(self, first: Size) -> List<Size> {
  var chain: List<Size> = [first]
  while @successors.get(chain[chain.size - 1]) is some(next) { chain.push(next) }
  chain
}
