// The order of the items at one level of the outline, or the contradiction that leaves them none.
import ./evidence { Level, Link, Step, carry_up, is_circle, is_evidence, shows }
import ./grouping { Grouping, Item }
import ./record { Record }
import ./search { Network, Reach }

// A long circle has thousands of pairs, any of which could be named, so only some are compared.
const most_pairs_compared = 200

// `first` would come before `second` by the one chain, and after it by the other. They're one
// deposit if two of its dates disagree, and then each chain is just that link.
pub data Contradiction {
  level: Level,
  first: Item,
  second: Item,
  before: List<Step>,
  after: List<Step>,
}

pub spec fn is_real(record: Record, grouping: Grouping, found: Contradiction) -> Bool {
  (found.first != found.second or found.level == :deposits)
    and shows(record, grouping, found.level, found.before, found.first, found.second)
    and shows(record, grouping, found.level, found.after, found.second, found.first)
}

pub type Order {
  pub readonly record: ProofOnly<Record>,
  pub readonly grouping: ProofOnly<Grouping>,
  pub readonly level: Level,
  pub readonly reaches: Map<Item, Reach>,
}
  // Each search had all of the evidence to go on, and nothing else.
  claim every item, reach in @reaches {
    reach.start == item and every step: Step {
      reach.steps.has(step) == is_evidence(@record, @grouping, @level, step)
    }
  }

pub spec fn Order.is_of(self, record: Record, grouping: Grouping, level: Level) -> Bool {
  identical(@record, record) and identical(@grouping, grouping) and @level == level
}

pub fn Order.new(record: Record, grouping: Grouping, level: Level, items: [Item]) -> Order {
  claim result.is_of(record, grouping, level)
  claim every item: Item { result.reaches.has(item) == items.has(item) }

  var reaches = Map<Item, Reach>()
  network = Network(evidence.steps(record, grouping, level))
  for item in items { reaches[item] = network.reach(item) }
  Order { record: proof_only(record), grouping: proof_only(grouping), level, reaches }
}

pub fn Order.is_before(self, a: Item, b: Item) -> Bool {
  a != b and @reaches.get(a) is some(reach) and reach.has(b)
}

pub fn Order.chain(self, a: Item, b: Item) -> List<Step> {
  require @is_before(a, b)
  claim shows(@record, @grouping, @level, result, a, b)

  @reach(a).chain_to(b)
}

pub proof fn misses_no_chain(order: Order, chain: [Step], a: Item, b: Item) {
  require a != b and order.reaches.has(a)
  require shows(order.record, order.grouping, order.level, chain, a, b)
  claim order.is_before(a, b)

  if order.reaches.get(a) is some(reach) { search.misses_nothing(reach, chain, b) }
}

pub spec fn Order.way(self, a: Item, b: Item) -> [Step] {
  claim if @is_before(a, b) { shows(@record, @grouping, @level, result, a, b) }

  reach = @reaches.get(a) else return []
  reach.way_to(b)
}

pub fn Order.are_tangled(self, a: Item, b: Item) -> Bool { @is_before(a, b) and @is_before(b, a) }

pub spec fn Order.has_no_circle(self) -> Bool {
  every a: Item {
    every b: Item { not @are_tangled(a, b) }
  }
}

// A circle in the record puts the two deposits of its first link each before the other.
pub proof fn misses_no_circle(order: Order, circle: [Link]) {
  require order.level == :deposits and is_circle(order.record, circle)
  require evidence.has_no_disagreement(order.record)
  require every number, _ in order.record.deposits { order.reaches.has(:deposit(number)) }
  claim not order.has_no_circle()

  chain = circle.map(link => carry_up(order.grouping, :deposits, link))
  (a, b) = (Item.deposit(circle[0].earlier()), Item.deposit(circle[0].later()))
  misses_no_chain(order, chain[..1], a, b)
  misses_no_chain(order, chain[1..], b, a)
  prove order.are_tangled(a, b)
}

// Of all the circles, this reports one with the fewest records, which is the easiest to check.
pub fn Order.contradiction(self) -> Contradiction? {
  claim if result is some(found) { is_real(@record, @grouping, found) } else { @has_no_circle() }
  claim if result is some(found) {
    found.level == @level and @are_tangled(found.first, found.second)
  }

  (first, second) = try @clearest(@tangled_pairs())
  Contradiction {
    level: @level,
    first,
    second,
    before: @chain(first, second),
    after: @chain(second, first),
  }
}

pub fn Order.tangled_pairs(self) -> List<(Item, Item)> {
  claim every a: Item {
    every b: Item { result.has((a, b)) == @are_tangled(a, b) }
  }

  items = @reaches.keys()
  items.flat_map(a => items.filter(b => @are_tangled(a, b)).map(b => (a, b)))
}

fn Order.clearest(self, pairs: [(Item, Item)]) -> (Item, Item)? {
  claim if result is some(pair) { pairs.has(pair) } else { pairs.is_empty() }

  var closest = pairs.sorted_by(((a, b)) => @circle_length(a, b))
  closest.truncate(most_pairs_compared)
  closest.min_by(((a, b)) => (@circle_length(a, b), @bystanders(a, b)))
}

fn Order.circle_length(self, a: Item, b: Item) -> Int {
  @reach(a).arrival_at(b).length + @reach(b).arrival_at(a).length
}

// A group isn't to blame for a circle that enters and leaves it by the same deposit.
fn Order.bystanders(self, a: Item, b: Item) -> Int {
  (out, back) = (@chain(a, b), @chain(b, a))
  turns = [(out[out.size - 1], back[0]), (back[back.size - 1], out[0])]
  turns.count(((entry, exit)) => entry.link.later() == exit.link.earlier())
}

fn Order.reach(self, item: Item) -> read Reach {
  @reaches.get(item) else panic("every item was searched from")
}
