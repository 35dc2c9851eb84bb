// Says which stint continues which.
import ../stints { StintId }

// `continuations` has the values of `successors`.
pub type Links { successors: Map<StintId, StintId> = Map(), continuations: Set<StintId> = Set() }

pub fn Links.new() -> Links { Links {} }

// If this displaces a successor, the caller has to link that one after another stint.
pub fn Links.add(edit self, earlier: StintId, later: StintId) {
  @successors[earlier] = later
  @continuations.add(later)
}

pub fn Links.add_all(edit self, others: Links) {
  for earlier, later in others.successors { @add(earlier, later) }
}

pub fn Links.successor(self, stint: StintId) -> StintId? { @successors.get(stint) }

pub fn Links.has_successor(self, stint: StintId) -> Bool { @successors.has(stint) }

pub fn Links.has_predecessor(self, stint: StintId) -> Bool { @continuations.has(stint) }

pub fn Links.chain_from(self, first: StintId) -> List<StintId> {
  var chain: List<StintId> = [first]
  while @successor(chain[chain.size - 1]) is some(next) { chain.push(next) }
  chain
}

pub fn Links.last_from(self, first: StintId) -> StintId {
  var last = first
  while @successor(last) is some(next) { last = next }
  last
}
