// Follows steps forward in time. It's proved to find everything that they lead to, and to have a
// chain for everything that it finds.
import ./evidence { Step, leads }
import ./grouping { Item }

// Steps, with the positions of those that leave each item.
pub type Network { pub readonly steps: List<Step>, exits: Map<Item, List<Size>> }
  claim every item, positions in @exits {
    every at in positions { at < @steps.size and @steps[at].from == item }
  }
  claim every at, step in @steps {
    @exits.get(step.from) is some(positions) and positions.has(at)
  }

pub fn Network.new(take steps: List<Step>) -> Network {
  claim result.steps == old steps

  var exits = Map<Item, List<Size>>()
  for at, step in steps { exits.get_or_insert(step.from, []).push(at) }
  Network { steps, exits }
}

// The last step of a shortest chain to an item, and that chain's length.
pub data Arrival { step: Step, length: Int }

// Everything that comes after `start`.
pub type Reach {
  pub readonly start: Item,
  pub readonly arrivals: Map<Item, Arrival>,
  pub readonly steps: ProofOnly<List<Step>>,
}
  claim traces_back(@arrivals, @start, @steps)
  claim every step in @steps {
    if step.from == @start or @arrivals.has(step.from) { @arrivals.has(step.to) }
  }

// The chains get shorter on the way back, so each really does come from `start`.
spec fn traces_back(arrivals: Map<Item, Arrival>, start: Item, steps: [Step]) -> Bool {
  every item, arrival in arrivals {
    steps.has(arrival.step)
      and arrival.step.to == item
      and arrival.length > 0
      and (arrival.step.from == start
        or (arrivals.get(arrival.step.from) is some(before) and before.length < arrival.length))
  }
}

pub fn Network.reach(self, start: Item) -> Reach {
  claim result.start == start and result.steps == @steps

  var arrivals = Map<Item, Arrival>()
  var queue: List<Item> = [start]
  var done = 0
  while done < queue.size {
    invariant every item: Item { queue.has(item) == (item == start or arrivals.has(item)) }
    invariant every step in @steps {
      if queue[..done].has(step.from) { arrivals.has(step.to) }
    }

    item = copy queue[done]
    length = (arrivals.get(item)?.length else 0) + 1
    queue.append(@spread(item, length, edit arrivals))
    done += 1
  }

  Reach { start, arrivals, steps: proof_only(@steps) }
}

// Takes each step out of `from`, and returns the items that are reached for the first time.
fn Network.spread(self, from: Item, length: Int, edit arrivals: Map<Item, Arrival>) -> List<Item> {
  claim every item: Item {
    arrivals.has(item) == ((old arrivals).has(item) or result.has(item))
  }

  claim every step in @steps {
    if step.from == from { arrivals.has(step.to) }
  }

  claim every item, arrival in old arrivals { arrivals.get(item) == arrival }
  claim every item, arrival in arrivals {
    (old arrivals).get(item) == arrival
      or (@steps.has(arrival.step)
        and arrival.step.from == from
        and arrival.step.to == item
        and arrival.length == length)
  }

  var found = List<Item>()
  exits = @exits.get(from) else return found
  for at in exits {
    step = @steps[at]
    if arrivals.has(step.to) { continue }
    arrivals[step.to] = Arrival { step, length }
    found.push(step.to)
  }

  found
}

pub fn Reach.has(self, item: Item) -> Bool { @arrivals.has(item) }

pub fn Reach.chain_to(self, end: Item) -> List<Step> {
  require @has(end)
  claim leads(result, @start, end)
  claim every step in result { @steps.has(step) }

  var chain: List<Step> = [@arrival_at(end).step]
  while chain[0].from != @start {
    invariant leads(chain, chain[0].from, end)

    chain.insert(0, @arrival_at(chain[0].from).step)
  }

  chain
}

pub fn Reach.arrival_at(self, item: Item) -> read Arrival {
  @arrivals.get(item) else panic("the item was reached")
}

pub proof fn misses_nothing(reach: Reach, chain: [Step], end: Item) {
  require leads(chain, reach.start, end)
  require every step in chain { reach.steps.has(step) }
  claim reach.has(end)

  last = chain.size - 1
  if last > 0 { misses_nothing(reach, chain[..last], chain[last].from) }
}

// The chain that `chain_to` finds, for proofs that can't wait for a call to return.
pub spec fn Reach.way_to(self, end: Item) -> [Step] {
  claim if @has(end) {
    leads(result, @start, end) and every step in result { @steps.has(step) }
  }

  decreases @arrivals.get(end)?.length else 0

  arrival = @arrivals.get(end) else return []
  last = arrival.step
  if last.from == @start { [last] } else { @way_to(last.from) + [last] }
}
