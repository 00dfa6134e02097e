// The words in which deposits, entries, contradictions and remedies are put.
import ./citing
import ./grouping { Grouping, Item }
import ./order { Contradiction, is_real }
import ./phasing { Phasing, Refusal }
import ./record { Dating, Entry, Material, Record }
import ./remedies { Cut, Plan }

const most_listed = 8

pub fn listed(names: [Text]) -> Text {
  if names.size > most_listed + 1 {
    return "{names[..most_listed].join(", ")} and {names.size - most_listed} more"
  }

  if names.size < 2 { return names.join("") }
  "{names[..names.size - 1].join(", ")} and {names[names.size - 1]}"
}

// A circle has no first group, so it's told from the side of the one that was just added to.
pub fn as_told(refusal: Refusal, earlier: Grouping) -> Contradiction {
  claim is_real(refusal.record, refusal.grouping, result)

  found = refusal.contradiction
  if growth(earlier, refusal.grouping, found.first)
      >= growth(earlier, refusal.grouping, found.second) {
    return found
  }

  Contradiction {
    ..found,
    first: found.second,
    second: found.first,
    before: found.after,
    after: found.before,
  }
}

fn growth(earlier: Grouping, proposed: Grouping, item: Item) -> Int {
  :group(id) = item else return 0
  proposed.deposits_in(id).size - earlier.deposits_in(id).size
}

pub fn headline(grouping: Grouping, found: Contradiction) -> Text {
  if found.first == found.second {
    return "{grouping.name_of(found.first)} would have two dates that share no year"
  }

  "{grouping.name_of(found.first)} would be both before and after {grouping.name_of(found.second)}"
}

pub const reuse_hint = "The older of the two may be reused wood."

pub fn disagreement(other: Dating) -> Text {
  "That contradicts {citing.recorded_label(:date(other))}, which dates deposit {other.deposit} to {other.years()}. {reuse_hint}"
}

// What's said of a deposit, as in “Oak plank” (Timber).
pub fn described(description: Str, material: Material?) -> Text {
  words: Text = if description.is_empty() { "no description" } else { "“{description}”" }
  if material is some(it) { "{words} ({it.label})" } else { words }
}

// What an entry says, so that it can be told without its chain.
pub fn statement(entry: Entry) -> Text {
  (said, source) = match entry {
    :observation(seen) => ("{seen.upper} lies over {seen.lower}", seen.source)
    :date(date) => (
      "{date.deposit} is dated to {date.years()}{if date.is_reused { " or later" } else { "" }}",
      date.source,
    )
  }

  if source.is_empty() { said } else { "{said} ({source})" }
}

// An entry's number, or what it says if it has none yet.
pub fn mention(entry: Entry, known: Record) -> Text {
  if known.has(entry) { citing.label(entry, known) } else { "“{statement(entry)}”" }
}

pub fn pending_sentence(entries: [Entry], known: Record) -> Text {
  "If this change goes in, {listed(entries.map(entry => mention(entry, known)))} will be set aside."
}

pub fn already_aside(label: Str, reason: Str) -> Text {
  "Nothing was added. {label} is set aside (“{reason}”), and says just the same. Reinstate it to make it count."
}

pub fn plan_title(grouping: Grouping, plan: Plan) -> Text {
  match plan {
    :split(cuts) => "Split {grouping.name_of(:group(cuts[0].0.group))}"
    :join(_, _) => "Join them"
  }
}

// There's a sentence for every new group. One that no cut names is part of a structure that the cut
// of a phase passed through.
pub fn split_sentences(proposed: Grouping, outcome: Phasing, cuts: [(Cut, Int)]) -> List<Text> {
  offcuts = outcome.grouping.groups.keys()
    .filter(id => not proposed.groups.has(id) and cuts.all(((_, made)) => made != id))
  cuts.map(((cut, made)) => cut_sentence(outcome, cut, made))
    + offcuts.map(id => offcut_sentence(proposed, outcome.grouping, id))
}

fn offcut_sentence(proposed: Grouping, outcome: Grouping, made: Int) -> Text {
  numbers = outcome.deposits_in(made).sorted()
  source = proposed.homes.get(numbers[0]) else panic("a split draws in no loose deposit")
  deposits = listed(numbers.map(number => "{number}"))
  "That splits {proposed.group(source).name} too: {deposits} will be in “{outcome.group(made).name}”."
}

// The order is read from the outcome, since a later cut may have moved the rival's deposits too.
fn cut_sentence(outcome: Phasing, cut: Cut, made: Int) -> Text {
  deposits = listed(cut.deposits.map(number => "{number}"))
  (source, target) = (outcome.grouping.group(cut.group), outcome.grouping.group(made))
  rival = outcome.grouping.group(cut.rival).name
  move = "Move {deposits} out of {source.name} into a new {target.kind.name}, “{target.name}”"
  if outcome.is_before(made, cut.rival) { return "{move}, which comes before {rival}." }
  if outcome.is_before(cut.rival, made) { return "{move}, which comes after {rival}." }
  "{move}."
}

pub fn join_sentence(grouping: Grouping, host: Int, others: [Int]) -> Text {
  names = listed(others.map(id => grouping.name_of(:group(id))))
  "Make {names} part of {grouping.name_of(:group(host))}, if they were really one episode."
}

expect listed(["1"]) == "1" and listed(["1", "2", "3"]) == "1, 2 and 3"
expect listed(List.filled_by(11, i => "{i}")) == "0, 1, 2, 3, 4, 5, 6, 7 and 3 more"
