// A record together with a grouping that agrees with it. The page only ever holds one of these, so
// it can't come to show a grouping in which time runs in a circle.
import ./evidence { Link, Step, is_circle, is_consistent, shows }
import ./grouping { Change, Grouping, Item, Misfit }
import ./order { Contradiction, Order, is_real }
import ./record { Dating, Entry, Observation, Record, changes_only, disagree }
import ./search { Network }

part proofs/phasing

pub type Phasing {
  pub readonly record: Record,
  pub readonly grouping: Grouping,
  // The order among the groups that share each parent.
  orders: Map<Int?, Order>,
}
  // No chain of observations and dates leads from a deposit back to itself.
  claim is_consistent(@record)
  claim only_groups_recorded(@record, @grouping)
  claim every _, group in @grouping.groups { @orders.has(group.parent) }
  claim every parent, order in @orders { settles(@record, @grouping, parent, order) }

pub spec fn only_groups_recorded(record: Record, grouping: Grouping) -> Bool {
  every number, _ in grouping.homes { record.deposits.has(number) }
}

fn unrecorded(record: Record, grouping: Grouping) -> Int? {
  claim (result is none) == only_groups_recorded(record, grouping)

  grouping.homes.keys().first_where(number => not record.deposits.has(number))
}

spec fn settles(record: Record, grouping: Grouping, parent: Int?, order: Order) -> Bool {
  order.is_of(record, grouping, :groups(parent))
    and order.has_no_circle()
    and every id, group in grouping.groups {
      if group.parent == parent { order.reaches.has(:group(id)) }
    }
}

// What was proposed, and why it can't be so.
pub type Refusal {
  pub readonly record: Record,
  pub readonly grouping: Grouping,
  pub readonly contradiction: Contradiction,
}
  // Every reported contradiction lists the actual records that form it.
  claim is_real(@record, @grouping, @contradiction)
  claim only_groups_recorded(@record, @grouping)
  // A grouping is only blamed if the record is sound, and then for a circle between two of its
  // groups. So a loose deposit in the middle of a group is never a reason to refuse.
  claim if @contradiction.level is :groups(parent) {
    is_consistent(@record)
      and @grouping.has_group_in(parent, @contradiction.first)
      and @grouping.has_group_in(parent, @contradiction.second)
  }

pub type Verdict = accepted(Phasing) | refused(Refusal)

pub spec fn Verdict.record(self) -> Record {
  match self {
    :accepted(it) => it.record
    :refused(it) => it.record
  }
}

pub spec fn Verdict.grouping(self) -> Grouping {
  match self {
    :accepted(it) => it.grouping
    :refused(it) => it.grouping
  }
}

pub spec fn is_about(verdict: Verdict, record: Record, grouping: Grouping) -> Bool {
  identical(verdict.record(), record) and identical(verdict.grouping(), grouping)
}

// Checks the record against itself, and then the grouping against the record.
pub fn judge(record: Record, grouping: Grouping) -> Verdict {
  require unrecorded(record, grouping) is none
  claim is_about(result, record, grouping)

  contradiction = own_contradiction(record, grouping) else return judge_groups(record, grouping)
  :refused(Refusal { record, grouping, contradiction })
}

fn own_contradiction(record: Record, grouping: Grouping) -> Contradiction? {
  claim if result is some(found) {
    found.level == :deposits and is_real(record, grouping, found)
  } else {
    is_consistent(record)
  }

  if evidence.disagreement(record) is some(link) {
    step = evidence.carry_up(grouping, :deposits, link)
    return Contradiction {
      level: :deposits,
      first: step.from,
      second: step.to,
      before: [step],
      after: [step],
    }
  }

  deposits = record.deposits.keys().map(number => Item.deposit(number))
  among_deposits = Order(record, grouping, :deposits, deposits)
  prove every circle: List<Link> {
    if is_circle(record, circle) { not among_deposits.has_no_circle() }
  } by {
    order.misses_no_circle(among_deposits, circle)
  }

  among_deposits.contradiction()
}

pub fn Phasing.regroup(self, change: Change) -> Verdict {
  // Grouping never alters a recorded observation, or anything else in the record.
  claim if succeeds { is_about(result, @record, @grouping.changed(change)) }
  claim succeeds
    == (@grouping.allows(change) and only_groups_recorded(@record, @grouping.changed(change)))

  // A deposit can be removed, in another tab or by Undo, while it's being dragged or gathered.
  next = @grouping.changed(change)
  if unrecorded(@record, next) is some(number) { fail Misfit.unrecorded(number) }
  judge_groups(@record, next)
}

// Whether the entry alone could come back. A table asks this of many entries, so it doesn't search
// from every deposit, as `judge` does: any new circle has to pass through the entry's own.
pub fn Phasing.would_fit(self, entry: Entry) -> Bool {
  var record = copy @record
  record.reinstate(entry)
  start = Item.deposit(entry.deposit())
  reach = Network(evidence.steps(record, @grouping, :deposits)).reach(start)
  if reach.has(start) { return false }
  prove every circle: List<Link> { not is_circle(record, circle) } by {
    finds_any_new_circle(self, record, entry, reach, circle)
  }

  judge_groups(record, @grouping) is :accepted(_)
}

// Tries another grouping of the same record.
pub fn Refusal.retry(self, grouping: Grouping) -> Verdict {
  require unrecorded(@record, grouping) is none
  claim is_about(result, @record, grouping)

  if @contradiction.level == :deposits {
    judge(@record, grouping)
  } else {
    judge_groups(@record, grouping)
  }
}

fn judge_groups(record: Record, grouping: Grouping) -> Verdict {
  proved require is_consistent(record) and only_groups_recorded(record, grouping)
  claim is_about(result, record, grouping)

  var orders = Map<Int?, Order>()
  for _, group in grouping.groups {
    if orders.has(group.parent) { continue }
    siblings = grouping.groups_in(group.parent).map(id => Item.group(id))
    order = Order(record, grouping, :groups(group.parent), siblings)
    if order.contradiction() is some(contradiction) {
      return :refused(Refusal { record, grouping, contradiction })
    }

    orders[group.parent] = order
  }

  :accepted(Phasing { record, grouping, orders })
}

// Two groups, as they're compared: under one parent.
pub data Peers { parent: Int?, first: Item, second: Item }

// Groups that share a parent are compared directly. Otherwise a structure's phase stands in for it.
pub fn peers(grouping: Grouping, a: Int, b: Int) -> Peers {
  (over_a, over_b) = (grouping.parent_of(:group(a)), grouping.parent_of(:group(b)))
  if over_a == over_b {
    return Peers { parent: over_a, first: :group(a), second: :group(b) }
  }

  Peers { parent: none, first: :group(over_a else a), second: :group(over_b else b) }
}

pub spec fn Phasing.supports(self, chain: [Step], a: Int, b: Int) -> Bool {
  pair = peers(@grouping, a, b)
  pair.first != pair.second
    and shows(@record, @grouping, :groups(pair.parent), chain, pair.first, pair.second)
}

pub fn Phasing.is_before(self, a: Int, b: Int) -> Bool {
  pair = peers(@grouping, a, b)
  @orders.get(pair.parent) is some(order) and order.is_before(pair.first, pair.second)
}

// Two groups are put in order only when a chain of observations or their dates supports it.
pub fn Phasing.why_before(self, a: Int, b: Int) -> List<Step>? {
  claim (result is not none) == @is_before(a, b)
  claim if result is some(chain) { @supports(chain, a, b) }

  pair = peers(@grouping, a, b)
  order = try @orders.get(pair.parent)
  if not order.is_before(pair.first, pair.second) { return none }
  shortest = order.chain(pair.first, pair.second)
  if shortest.all(step => step.link is :observed(_)) { return shortest }
  @observed_chain(pair) else shortest
}

// A date may be revised, so a chain that needs none is the better reason, even if it's longer.
fn Phasing.observed_chain(self, pair: Peers) -> List<Step>? {
  claim if result is some(chain) {
    shows(@record, @grouping, :groups(pair.parent), chain, pair.first, pair.second)
  }

  steps = evidence.steps(@record, @grouping, :groups(pair.parent))
  reach = Network(steps.filter(step => step.link is :observed(_))).reach(pair.first)
  if reach.has(pair.second) { reach.chain_to(pair.second) } else { none }
}

// That holds of every order, and not just of those for which a reason is asked and given.
pub proof fn every_order_has_a_chain(phasing: Phasing, a: Int, b: Int) {
  require phasing.is_before(a, b)
  claim phasing.supports(phasing.way(a, b), a, b)
}

pub spec fn Phasing.way(self, a: Int, b: Int) -> [Step] {
  pair = peers(@grouping, a, b)
  order = @orders.get(pair.parent) else return []
  order.way(pair.first, pair.second)
}

// They're left unordered only when there's no such chain, however long.
pub proof fn misses_no_order(phasing: Phasing, chain: [Step], a: Int, b: Int) {
  require phasing.grouping.groups.has(a) and phasing.supports(chain, a, b)
  claim phasing.is_before(a, b)

  pair = peers(phasing.grouping, a, b)
  if phasing.orders.get(pair.parent) is some(found) {
    order.misses_no_chain(found, chain, pair.first, pair.second)
  }
}

// The claims above share `peers` and `unit_of` with the code. These two use neither: a group is
// before another whenever it holds a deposit that was seen under, or dated before, one of the
// other's.
pub proof fn heeds_observation(phasing: Phasing, seen: Observation, a: Int, b: Int) {
  require phasing.record.observations.get(seen.id) == seen
  require holds_apart(phasing.grouping, a, seen.lower, b, seen.upper)
  claim phasing.is_before(a, b)

  heeds_link(phasing, :observed(seen), a, b)
}

pub proof fn heeds_dates(phasing: Phasing, older: Dating, newer: Dating, a: Int, b: Int) {
  require phasing.record.dates.get(older.id) == older
    and phasing.record.dates.get(newer.id) == newer
  require not older.is_reused and older.latest < newer.earliest
  require holds_apart(phasing.grouping, a, older.deposit, b, newer.deposit)
  claim phasing.is_before(a, b)

  heeds_link(phasing, :dated(older, newer), a, b)
}

// Each group holds its deposit, and neither group is, or is in, the other.
pub spec fn holds_apart(grouping: Grouping, a: Int, in_a: Int, b: Int, in_b: Int) -> Bool {
  grouping.holders(:deposit(in_a)).has(a)
    and grouping.holders(:deposit(in_b)).has(b)
    and a != b
    and grouping.parent_of(:group(a)) != b
    and grouping.parent_of(:group(b)) != a
}

// In what's accepted, one deposit's dates agree.
pub proof fn dates_agree(phasing: Phasing, a: Dating, b: Dating) {
  require phasing.record.dates.get(a.id) == a and phasing.record.dates.get(b.id) == b
  claim not disagree(a, b)

  prove not is_circle(phasing.record, [Link.dated(a, b)])
}

// No evidence at all can put a group both before and after another in a grouping that was accepted.
pub proof fn time_runs_one_way(phasing: Phasing, out: [Step], back: [Step], a: Int, b: Int) {
  require phasing.grouping.groups.has(a) and phasing.grouping.groups.has(b)
  claim not (phasing.supports(out, a, b) and phasing.supports(back, b, a))

  if phasing.supports(out, a, b) { misses_no_order(phasing, out, a, b) }
  if phasing.supports(back, b, a) { misses_no_order(phasing, back, b, a) }
  never_both_ways(phasing, a, b)
}

// The groups under a parent, with the latest first, as they'd be met in digging down. A list has
// to put even unordered groups in some order, so whatever shows it has to mark those.
pub fn Phasing.latest_first(self, parent: Int?) -> List<Int> {
  claim every id: Int { result.has(id) == @grouping.has_group_in(parent, :group(id)) }

  // No group is listed twice, or above one that's later than it.
  claim every below in 0..result.size {
    every above in 0..below {
      result[above] != result[below] and not @is_before(result[above], result[below])
    }
  }

  siblings = @grouping.groups_in(parent)
  prove every a in siblings {
    every b in siblings {
      if @is_before(a, b) { @count_later(siblings, b) < @count_later(siblings, a) }
    }
  } by {
    fewer_are_later(self, siblings, a, b)
  }

  ranked = siblings.map(id => (@count_later(siblings, id), id))
  ranked.sorted().map(((_, id)) => id)
}

fn Phasing.count_later(self, siblings: [Int], id: Int) -> Int {
  siblings.count(other => @is_before(id, other))
}

// Every group, with each phase followed by its structures.
pub fn Phasing.outline_order(self) -> List<Int> {
  claim every id: Int { result.has(id) == @grouping.groups.has(id) }

  var ids = List<Int>()
  top = @latest_first(none)
  for at, outer in top {
    invariant every id: Int {
      ids.has(id)
        == (top[..at].has(id)
          or (@grouping.parent_of(:group(id)) is some(phase) and top[..at].has(phase)))
    }

    ids.push(outer)
    ids.append(@latest_first(outer))
  }

  ids
}

// The groups under the same parent that are neither before nor after this one.
pub fn Phasing.unordered_with(self, id: Int) -> List<Int> {
  claim if @grouping.groups.has(id) {
    every other: Int { result.has(other) == @are_unordered(id, other) }
  }

  siblings = @grouping.groups_in(@grouping.parent_of(:group(id)))
  siblings.filter(other => other != id and not @is_before(id, other) and not @is_before(other, id))
}

pub spec fn Phasing.are_unordered(self, a: Int, b: Int) -> Bool {
  a != b and @grouping.are_siblings(a, b) and not @is_before(a, b) and not @is_before(b, a)
}

// Each unordered pair once. Those at the top of the outline come first, since they matter most.
pub fn Phasing.unordered_pairs(self) -> List<(Int, Int)> {
  claim every a: Int {
    every b: Int { result.has((a, b)) == (a < b and @are_unordered(a, b)) }
  }

  ids = @outline_order().sorted_by(id => @grouping.parent_of(:group(id)) is not none)
  var pairs = List<(Int, Int)>()
  for at, first in ids {
    invariant every a: Int {
      every b: Int {
        pairs.has((a, b)) == (ids[..at].has(a) and a < b and @are_unordered(a, b))
      }
    }

    pairs.append(@unordered_with(first).filter(other => first < other).map(other => (first, other)))
  }

  pairs
}

// The groups under the same parent that come after this one, with no other between.
pub fn Phasing.next_after(self, id: Int) -> List<Int> {
  claim if @grouping.groups.has(id) {
    every other: Int { result.has(other) == @is_just_before(id, other) }
  }

  // Only these are drawn and exported, so every order has to follow from them.
  claim every last: Int {
    if @grouping.are_siblings(id, last) and @is_before(id, last) {
      any next in result { next == last or @is_before(next, last) }
    }
  }

  later =
    @grouping.groups_in(@grouping.parent_of(:group(id))).filter(other => @is_before(id, other))
  prove every last in later {
    any next in later {
      (next == last or @is_before(next, last))
        and every between in later { not @is_before(between, next) }
    }
  } by {
    one_is_first(self, later, last)
  }

  later.filter(other => not later.any(between => @is_before(between, other)))
}

pub spec fn Phasing.is_just_before(self, a: Int, b: Int) -> Bool {
  @grouping.are_siblings(a, b) and @is_before(a, b) and every between: Int {
    not (@grouping.are_siblings(a, between) and @is_before(a, between) and @is_before(between, b))
  }
}
