// Keeps track of which filter holds each response, so that filters can be used again.

// A response has to be loaded into this filter, in place of whatever is there.
pub data Load { response: Size, filter: Size }

// The response that each filter holds, once these loads have been done in order.
pub spec fn after(held: [Size], loads: [Load]) -> [Size] {
  load = loads.last() else return held
  before = after(held, loads[..loads.size - 1])
  if load.filter < before.size {
    before.with_item_at(load.filter, load.response)
  } else {
    before + [load.response]
  }
}

// `filters` gives the filter of each response that has one, and `spare` has the other filters.
// `held` is the response that was last loaded into each filter.
pub type Bank {
  pub readonly filters: Map<Size, Size> = Map(),
  pub readonly spare: List<Size> = [],
  pub readonly held: ProofOnly<List<Size>> = proof_only([]),
}
  // A response's filter really holds it, and can't be given to another.
  claim every response, filter in @filters {
    @held.get(filter) == response and not @spare.has(filter)
  }
  claim every j, filter in @spare {
    filter < @held.size and every i in 0..j { @spare[i] != filter }
  }
  claim @filters.size + @spare.size == @held.size

pub fn Bank.new() -> Bank {
  claim result.held.is_empty()

  Bank {}
}

// Finds filters for responses that have none, and adds the loads that have to be done.
pub fn Bank.assign_all(edit self, responses: Set<Size>, edit loads: List<Load>) {
  proved require every response in responses { not @filters.has(response) }
  claim never panics
  claim every first: List<Size> {
    if old @held == after(first, old loads) { @held == after(first, loads) }
  }

  claim every load in loads { (old loads).has(load) or responses.has(load.response) }
  claim every other: Size {
    @filters.has(other) == (responses.has(other) or (old @filters).has(other))
  }

  for response in responses { loads.push(@assign(response)) }
}

fn Bank.assign(edit self, response: Size) -> Load {
  proved require not @filters.has(response)
  claim never panics
  claim result.response == response and result.filter <= (old @held).size
  claim @held == after(old @held, [result])
  claim every other: Size {
    @filters.has(other) == (other == response or (old @filters).has(other))
  }

  load = Load { response, filter: @spare.pop() else @filters.size }
  @filters[response] = load.filter
  @held = proof_only(after(@held, [load]))
  load
}

pub fn Bank.release(edit self, response: Size) {
  claim @held == old @held
  claim every other, _ in @filters { (old @filters).has(other) }

  if @filters.swap_remove(response) is some(filter) { @spare.push(filter) }
}
