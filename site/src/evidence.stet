// What counts as evidence that one thing came before another, and how it's carried up the outline.
import ./grouping { Grouping, Item }
import ./record { Dating, Entry, Observation, Reason, Record, changes_only }

// A reason to put one deposit before another: it was seen under it, or its date ends before the
// other's begins.
pub type Link = observed(Observation) | dated(earlier: Dating, later: Dating)

pub fn Link.earlier(self) -> Int {
  match self {
    :observed(seen) => seen.lower
    :dated(earlier, _) => earlier.deposit
  }
}

pub fn Link.later(self) -> Int {
  match self {
    :observed(seen) => seen.upper
    :dated(_, later) => later.deposit
  }
}

// Order is worked out among the deposits alone, among the groups at the top of the outline (whose
// parent is none), and among the structures of each phase.
pub type Level = deposits | groups(parent: Int?)

// What a deposit counts as at a level: the group there that holds it, or else just itself.
pub fn unit_of(grouping: Grouping, level: Level, deposit: Int) -> Item {
  claim match result {
    :deposit(number) => number == deposit
    :group(id) => grouping.holders(:deposit(deposit)).has(id)
  }

  claim every id in grouping.holders(:deposit(deposit)) {
    (result == :group(id)) == (level == :groups(grouping.parent_of(:group(id))))
  }

  :groups(parent) = level else return :deposit(deposit)
  home = grouping.homes.get(deposit) else return :deposit(deposit)
  outer = grouping.parent_of(:group(home))
  if outer == parent { return :group(home) }
  if parent is none and outer is some(phase) { return :group(phase) }
  :deposit(deposit)
}

// A link, seen from a level of the outline. Time runs from `from` to `to`.
pub data Step { link: Link, from: Item, to: Item }

pub fn carry_up(grouping: Grouping, level: Level, link: Link) -> Step {
  Step {
    link,
    from: unit_of(grouping, level, link.earlier()),
    to: unit_of(grouping, level, link.later()),
  }
}

// The link is made of entries that are really in the record, word for word.
pub spec fn is_recorded(record: Record, link: Link) -> Bool {
  match link {
    :observed(seen) => record.observations.get(seen.id) == seen
    :dated(earlier, later) => record.dates.get(earlier.id) == earlier
      and record.dates.get(later.id) == later
      and not earlier.is_reused
      and earlier.latest < later.earliest
  }
}

pub spec fn Link.rests_on(self, entry: Entry) -> Bool {
  match self {
    :observed(seen) => entry == :observation(seen)
    :dated(earlier, later) => entry == :date(earlier) or entry == :date(later)
  }
}

// A link holds just if the entries that it rests on are in force, and its dates give an order.
pub proof fn rests_on_what_is_in_force(record: Record, link: Link) {
  claim is_recorded(record, link) == match link {
    :observed(seen) => record.is_in_force(:observation(seen))
    :dated(earlier, later) => record.is_in_force(:date(earlier))
      and record.is_in_force(:date(later))
      and not earlier.is_reused
      and earlier.latest < later.earliest
  }
}

// Setting an entry aside takes away the links that rest on it, and no others.
pub proof fn counts_for_nothing(
  before: Record,
  after: Record,
  entry: Entry,
  reason: Reason,
  link: Link,
) {
  require changes_only(before, after, entry, :aside(reason))
  claim is_recorded(after, link) == (is_recorded(before, link) and not link.rests_on(entry))

  rests_on_what_is_in_force(before, link)
}

// The steps lead from `from` to `to`, and each begins where the one before it ended.
pub spec fn leads(chain: [Step], from: Item, to: Item) -> Bool {
  chain.size > 0
    and chain[0].from == from
    and chain[chain.size - 1].to == to
    and every i in 1..chain.size { chain[i - 1].to == chain[i].from }
}

pub spec fn is_evidence(record: Record, grouping: Grouping, level: Level, step: Step) -> Bool {
  is_recorded(record, step.link) and step == carry_up(grouping, level, step.link)
}

// This is the one definition of "the record shows that `from` came before `to`".
pub spec fn shows(
  record: Record,
  grouping: Grouping,
  level: Level,
  chain: [Step],
  from: Item,
  to: Item,
) -> Bool {
  leads(chain, from, to) and every step in chain { is_evidence(record, grouping, level, step) }
}

// The links lead from a deposit back to itself, with no help from any group.
pub spec fn is_circle(record: Record, circle: [Link]) -> Bool {
  circle.size > 0
    and circle[circle.size - 1].later() == circle[0].earlier()
    and (every i in 1..circle.size { circle[i - 1].later() == circle[i].earlier() })
    and every link in circle { is_recorded(record, link) }
}

pub spec fn is_consistent(record: Record) -> Bool {
  every circle: List<Link> { not is_circle(record, circle) }
}

pub fn links(record: Record) -> List<Link> {
  claim every link: Link { result.has(link) == is_recorded(record, link) }

  dates = record.dates.values()
  record.observations.values().map(seen => Link.observed(seen))
    + dates.flat_map(earlier => links_from(earlier, dates))
}

// Two dates of one deposit that share no year put it before itself, which is a circle of one link.
pub fn disagreement(record: Record) -> Link? {
  claim if result is some(link) {
    is_recorded(record, link) and link.earlier() == link.later()
  } else {
    has_no_disagreement(record)
  }

  links(record).first_where(link => link.earlier() == link.later())
}

pub spec fn has_no_disagreement(record: Record) -> Bool {
  every link: Link {
    if is_recorded(record, link) { link.earlier() != link.later() }
  }
}

fn links_from(earlier: Dating, dates: [Dating]) -> List<Link> {
  claim every link: Link {
    result.has(link)
      == (link is :dated(first, later)
        and first == earlier
        and dates.has(later)
        and not earlier.is_reused
        and earlier.latest < later.earliest)
  }

  if earlier.is_reused { return [] }
  dates.filter(later => earlier.latest < later.earliest).map(later => Link.dated(earlier, later))
}

pub fn steps(record: Record, grouping: Grouping, level: Level) -> List<Step> {
  claim every step: Step {
    result.has(step) == is_evidence(record, grouping, level, step)
  }

  links(record).map(link => carry_up(grouping, level, link))
}
