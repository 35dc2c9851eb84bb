// Puts a stint into the middle of a chain that's already linked.
import ../stints { StintId }
import ./ends { Arrival, Ends, Period }
import ./leads { Waiting }
import ./links { Links }

// A link or a file's name can make a rename skip paths that had the same contents in between. This
// puts them back, trying for each unjoined arrival the period's rename that left last.
pub fn join_skipped(edit links: Links, arrivals: [Arrival], period: Period, ends: Ends) {
  var waiting = Waiting.new(ends.departures_in(period), :same_contents, :first)
  for arrival in arrivals {
    // No rename in this period can skip its last snapshot.
    if arrival.at == period.through or links.has_predecessor(arrival.stint) { continue }
    waiting.advance_to(arrival)
    found = waiting.find(leads.given_by(arrival, :same_contents, :first), earlier => {
      links.successor(earlier) is some(next) and ends.arrival(next).at > arrival.at
    })

    if found is some(earlier) { _ = merge(edit links, earlier, arrival.stint, ends) }
  }
}

// Makes `newcomer` continue `earlier`, and puts what followed either of them in order of time.
// Returns false and changes nothing if two of those stints overlap, or if any further link would be
// between different contents.
pub fn merge(edit links: Links, earlier: StintId, newcomer: StintId, ends: Ends) -> Bool {
  var new_links = Links.new(), from = earlier, to = newcomer
  loop {
    departure = ends.departure(from) else return false
    arrival = ends.arrival(to)
    if not departure.is_before(arrival) { return false }
    if to != newcomer and not leads.have_same_contents(departure, arrival) { return false }
    new_links.add(from, to)

    displaced = links.successor(from) else break
    (from, to) = (to, displaced)
    while links.successor(from) is some(next) and ends.arrival(next).at <= ends.arrival(to).at {
      from = next
    }
  }

  links.add_all(new_links)
  true
}
