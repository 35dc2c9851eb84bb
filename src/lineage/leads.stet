// Says what an arrival and a departure have to have in common, and finds departures by that.
import ../contents { Content }
import ../listing { Stamp }
import ../stints { Sighting, StintId }
import ./ends { Arrival, Departure, Round }

// The ways in which two copies can be alike, the best first.
pub type Likeness = same_file | same_name_and_contents | same_contents

// Two copies are alike if they give the same clue.
type Clue = file(Stamp) | named_content(Text, Content) | content(Content)

fn Likeness.clue(self, sighting: Sighting) -> Clue? {
  match self {
    :same_file => :file(sighting.stamp)
    _ if sighting.content.size == 0 => none  // Being empty doesn't make two files related.
    :same_name_and_contents => :named_content(file_name(sighting.path), sighting.content)
    :same_contents => :content(sighting.content)
  }
}

fn file_name(path: Str) -> Str { path.cut_last('/').1 else path }

// A clue, and whether the arrival's copy that gives it is finished.
pub type Lead { clue: Clue, is_finished: Bool }

// The lead to a departure whose contents an arrival's copy starts with.
pub fn Lead.to_start_of(sighting: Sighting, start: Content) -> Lead {
  Lead { clue: :content(start), is_finished: sighting.is_finished }
}

pub fn given_by(arrival: Arrival, likeness: Likeness, round: Round) -> List<Lead> {
  arrival.copies_in(round).filter_map(sighting => {
    Lead { clue: try likeness.clue(sighting), is_finished: sighting.is_finished }
  })
}

// A suspect copy can match only a finished one.
fn accepted_by(departure: Departure, likeness: Likeness, round: Round) -> List<Lead> {
  var found = List<Lead>()
  for parting in departure.copies_in(round) {
    clue = likeness.clue(parting.sighting) else continue
    if not parting.is_suspect { found.push(Lead { clue, is_finished: false }) }
    found.push(Lead { clue, is_finished: true })
  }

  found
}

pub fn have_same_contents(departure: Departure, arrival: Arrival) -> Bool {
  accepted = accepted_by(departure, :same_contents, :first)
  given_by(arrival, :same_contents, :first).any(lead => accepted.has(lead))
}

// The departures that come before the arrival in hand, by the leads that they accept.
pub type Waiting {
  upcoming: [Departure],
  likeness: Likeness,
  round: Round,
  by_lead: Map<Lead, List<StintId>> = Map(),
}

pub fn Waiting.new(departures: [Departure], likeness: Likeness, round: Round) -> Waiting {
  Waiting { upcoming: departures, likeness, round }
}

// Arrivals have to be taken oldest first.
pub fn Waiting.advance_to(edit self, arrival: Arrival) {
  while @upcoming.first() is some(departure) and departure.is_before(arrival) {
    for lead in accepted_by(departure, @likeness, @round) {
      @by_lead.get_or_insert(lead, []).push(departure.stint)
    }

    @upcoming = @upcoming[1..]
  }
}

// Returns the latest eligible departure that accepts the first lead that any does. One that isn't
// eligible now never will be, so it's dropped. That keeps the work linear, even if thousands of
// files have the same contents.
pub fn Waiting.find(edit self, leads: [Lead], is_eligible: fn(StintId) -> Bool) -> StintId? {
  for lead in leads {
    edit candidates = @by_lead.get(lead) else continue
    while candidates.last() is some(stint) {
      if is_eligible(stint) { return stint }
      _ = candidates.pop()
    }
  }

  none
}
