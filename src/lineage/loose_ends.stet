// An index of the unjoined ends by their contents. Deciding whether one removed dataset has
// reappeared then doesn't take a search of the whole archive so far.
import ../contents { Content }
import ../snapshots { Position }
import ../stints { StintId }
import ./ends { Arrival, Departure, Ends, Period }
import ./links { Links }

// The stints that arrive and depart with some contents, oldest first.
data Alike { arriving: List<StintId> = [], departing: List<StintId> = [] }

// It may still have ends that have been joined since they were added.
pub type LooseEnds { by_content: Map<Content, Alike> = Map(), next_to_add: Position = 0 }

pub fn LooseEnds.new() -> LooseEnds { LooseEnds {} }

// Adds the ends up to this snapshot. Most periods don't use the index, so this waits until one
// does.
pub fn LooseEnds.catch_up(edit self, through: Position, links: Links, ends: Ends) {
  period = Period { from: @next_to_add, through }
  for arrival in ends.arrivals_in(period) {
    if links.has_predecessor(arrival.stint) { continue }
    for content in arrival.contents() {
      @by_content.get_or_insert(content, Alike {}).arriving.push(arrival.stint)
    }
  }

  for departure in ends.departures_in(period) {
    if links.has_successor(departure.stint) { continue }
    for content in departure.contents() {
      @by_content.get_or_insert(content, Alike {}).departing.push(departure.stint)
    }
  }

  @next_to_add = through + 1
}

// Returns those of a departure's contents that some path has arrived with since. A table that was
// simply away has none, which saves a search.
pub fn LooseEnds.contents_seen_again(
  self,
  departure: Departure,
  before: Position,
  ends: Ends,
) -> List<Content> {
  departure.contents().filter(content => {
    arriving = (@by_content.get(content) else return false).arriving
    next = arriving.partition_point(stint => not departure.is_before(ends.arrival(stint)))
    arriving.get(next) is some(stint) and ends.arrival(stint).at < before
  })
}

// Returns the unjoined ends before a snapshot that have these contents, or that they lead to
// through other contents of the same datasets. The rest can't affect how those are joined, and
// would take quadratic time to try.
pub fn LooseEnds.related_to(
  edit self,
  take pending: List<Content>,
  before: Position,
  links: Links,
  ends: Ends,
) -> (List<Arrival>, List<Departure>) {
  var arriving = Set<StintId>(), departing = Set<StintId>(), searched = Set<Content>()
  while pending.pop() is some(content) {
    if not searched.add(content) { continue }
    edit alike = @by_content.get(content) else continue
    alike.forget_unjoinable(links, ends)
    for stint in alike.arriving {
      if not arriving.add(stint) { continue }
      pending.append(ends.arrival(stint).contents())
      pending.append(parting_contents(links.last_from(stint), ends))
    }

    for stint in alike.departing {
      if departing.add(stint) { pending.append(parting_contents(stint, ends)) }
    }
  }

  arriving.retain(stint => ends.arrival(stint).at < before)
  departing.retain(stint => ends.left_at(stint) < before)
  (ends.arrivals_of(arriving), ends.departures_of(departing))
}

// An arrival can't be joined by these contents unless a departure before it still has them.
fn Alike.forget_unjoinable(edit self, links: Links, ends: Ends) {
  @departing.retain(stint => not links.has_successor(stint))
  @arriving.retain(stint => {
    not links.has_predecessor(stint)
      and @departing.first() is some(first)
      and ends.left_at(first) <= ends.arrival(stint).at
  })
}

// A stint that's still there has none.
fn parting_contents(stint: StintId, ends: Ends) -> List<Content> {
  ends.departure(stint)?.contents() else []
}
