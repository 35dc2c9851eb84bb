// Pairs arrivals with departures, the best matches first.
import cores
import ../archive { Archive }
import ../contents { Candidates }
import ../snapshots { Position, Snapshot }
import ../stints { StintId }
import ./ends { Arrival, Departure, Round }
import ./leads { Lead, Likeness, Waiting }
import ./links { Links }

// A heading alone is shared by unrelated tables, so it takes a row too to recognize one.
const min_lines_to_recognize = 2

// Takes one period's ends. Every kind of match is tried before any last resort.
pub fn renames(
  take arrivals: List<Arrival>,
  take departures: List<Departure>,
  snapshots: [Snapshot],
  archive: Archive,
) -> Links {
  var matcher = Matcher { arrivals, departures }
  for round in Round.all {
    if not matcher.is_worth_trying(round) { break }
    for likeness in Likeness.all { matcher.join_alike(likeness, round) }
    matcher.join_grown(round, snapshots, archive)
  }

  matcher.links
}

// After a removal, only the same contents are a match. If a departure's stint is in `deadlines`,
// its successor has to start before then.
pub fn reappearances(
  take arrivals: List<Arrival>,
  take departures: List<Departure>,
  take deadlines: Map<StintId, Position> = Map(),
) -> Links {
  var matcher = Matcher { arrivals, departures, deadlines }
  for round in Round.all {
    if matcher.is_worth_trying(round) { matcher.join_alike(:same_contents, round) }
  }

  matcher.links
}

// The lists have only the ends that aren't joined yet.
type Matcher {
  arrivals: List<Arrival>,
  departures: List<Departure>,
  deadlines: Map<StintId, Position> = Map(),
  links: Links = Links.new(),
}

// This saves reading files again for a round that has no new copies to try.
fn Matcher.is_worth_trying(self, round: Round) -> Bool {
  round == :first
    or @arrivals.any(arrival => arrival.replacement is not none)
    or @departures.any(departure => departure.cut_short is not none)
}

fn Matcher.join_alike(edit self, likeness: Likeness, round: Round) {
  var waiting = Waiting.new(@departures, likeness, round)
  for arrival in @arrivals {
    waiting.advance_to(arrival)
    found = waiting.find(leads.given_by(arrival, likeness, round), earlier => {
      is_late = @deadlines.get(earlier) is some(deadline) and arrival.at >= deadline
      not is_late and not @links.has_successor(earlier)
    })

    if found is some(earlier) { @links.add(earlier, arrival.stint) }
  }

  @forget_joined()
}

// Joins each arrival to the departure that it starts with, as a table does that has gained rows.
// This is the one match that reads files, so each snapshot's arrivals are read side by side.
fn Matcher.join_grown(edit self, round: Round, snapshots: [Snapshot], archive: Archive) {
  var waiting = Waiting.new(@departures, :same_contents, round)
  var candidates = Candidates.new(), departed = 0
  for arrivals in @arrivals.chunks_by(arrival => arrival.at) {
    while @departures.get(departed) is some(departure) and departure.is_before(arrivals[0]) {
      for content in departure.contents() {
        if content.lines >= min_lines_to_recognize { candidates.add(content) }
      }

      departed += 1
    }

    if candidates.is_empty() { continue }
    waiting.advance_to(arrivals[0])
    starts =
      cores.map(arrivals, arrival => starts_of(arrival, round, candidates, snapshots, archive))
    for index, arrival in arrivals {
      found = waiting.find(starts[index], earlier => not @links.has_successor(earlier))
      if found is some(earlier) { @links.add(earlier, arrival.stint) }
    }
  }

  @forget_joined()
}

// Returns a lead for each candidate that an arrival starts with, the longest first.
fn starts_of(
  arrival: Arrival,
  round: Round,
  candidates: Candidates,
  snapshots: [Snapshot],
  archive: Archive,
) -> List<Lead> {
  // An arrival's fullest copy starts with all that its earlier ones do.
  fullest = arrival.copies.size - 1
  var found = List<Lead>()
  for sighting in arrival.copies_in(round)[fullest..] {
    starts = archive.beginnings_among(sighting.location(snapshots), candidates)
    for start in reverse starts { found.push(Lead.to_start_of(sighting, start)) }
  }

  found
}

fn Matcher.forget_joined(edit self) {
  @arrivals.retain(arrival => not @links.has_predecessor(arrival.stint))
  @departures.retain(departure => not @links.has_successor(departure.stint))
}
