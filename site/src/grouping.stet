// The interpretation: which deposits make up each structure, and what makes up each phase. It knows
// deposits only by number, and holds no evidence.
import json { Json }

pub type Kind = phase | structure
pub data Group { key id: Int, kind: Kind, name: Text, parent: Int? = none }

// Anything that has a row in the outline.
pub type Item = deposit(Int) | group(Int)

pub type Change =
  | move(items: List<Item>, into: Int?)
  | gather(items: List<Item>, kind: Kind, name: Text, parent: Int?)
  | rename(id: Int, name: Text)
  | dissolve(id: Int)

pub type Misfit = gone | unrecorded(deposit: Int) | nested_phase | nested_structure

pub fn Misfit.message(self) -> Text {
  match self {
    :gone => "That group no longer exists."
    :unrecorded(number) => "Deposit {number} is no longer in the record."
    :nested_phase => "A phase can't go inside another group."
    :nested_structure => "A structure can only go in a phase."
  }
}

pub type Grouping {
  pub readonly groups: Map<Int, Group> = Map(),
  // The group that each deposit is directly in. A deposit that isn't here is loose.
  pub readonly homes: Map<Int, Int> = Map(),
  pub readonly newest: Int = 0,
}
  claim every id, group in @groups { group.id == id and id <= @newest }
  // Only a structure can be inside another group, which is always a phase.
  claim every _, group in @groups {
    if group.parent is some(parent) {
      group.kind == :structure and @groups.get(parent)?.kind == Kind.phase
    }
  }
  claim every _, home in @homes { @groups.has(home) }

pub Grouping is Json

pub fn Grouping.new() -> Grouping { Grouping {} }

pub fn Grouping.group(self, id: Int) -> read Group {
  @groups.get(id) else panic("there is no such group")
}

pub fn Grouping.parent_of(self, item: Item) -> Int? {
  match item {
    :deposit(number) => @homes.get(number)
    :group(id) => (try @groups.get(id)).parent
  }
}

// The groups that an item is in, innermost first.
pub fn Grouping.holders(self, item: Item) -> List<Int> {
  inner = @parent_of(item) else return []
  outer = @parent_of(:group(inner)) else return [inner]
  [inner, outer]
}

// Leaves out any item that's inside another of them, since it will go wherever that one does.
pub fn Grouping.outermost(self, items: [Item]) -> List<Item> {
  items.filter(item => not @holders(item).any(id => items.has(:group(id))))
}

// The phase that the items are in, if they're in just one. Those that are in none don't count.
pub fn Grouping.common_phase(self, items: [Item]) -> Int? {
  phases = items.flat_map(item => @holders(item)).filter(id => @group(id).kind == :phase)
  first = try phases.first()
  if phases.all(id => id == first) { first } else { none }
}

// The groups directly inside a phase, or for none, those at the top of the outline.
pub fn Grouping.groups_in(self, parent: Int?) -> List<Int> {
  claim every id: Int {
    result.has(id) == (@groups.get(id) is some(group) and group.parent == parent)
  }

  claim every j in 0..result.size {
    every i in 0..j { result[i] != result[j] }
  }

  var found = List<Int>()
  for id, group in @groups {
    if group.parent == parent { found.push(id) }
  }

  found
}

pub spec fn Grouping.has_group_in(self, parent: Int?, item: Item) -> Bool {
  item is :group(id) and @groups.has(id) and @parent_of(item) == parent
}

pub spec fn Grouping.are_siblings(self, a: Int, b: Int) -> Bool {
  @groups.has(a) and @groups.has(b) and @parent_of(:group(a)) == @parent_of(:group(b))
}

pub fn Grouping.children(self, id: Int) -> List<Item> {
  claim every item: Item { result.has(item) == (@parent_of(item) == id) }

  deposits = @homes.keys().filter(number => @homes.get(number) == id)
  @groups_in(id).map(inner => Item.group(inner)) + deposits.map(number => Item.deposit(number))
}

// Every deposit in a group, including those in its structures.
pub fn Grouping.deposits_in(self, id: Int) -> List<Int> {
  claim every number: Int { result.has(number) == @holders(:deposit(number)).has(id) }

  inner = @groups_in(id)
  var found = List<Int>()
  for number, home in @homes {
    if home == id or inner.has(home) { found.push(number) }
  }

  found
}

pub fn Grouping.name_of(self, item: Item) -> Text {
  match item {
    :deposit(number) => "Deposit {number}"
    :group(id) => @groups.get(id)?.name else "A removed group"
  }
}

pub fn Grouping.named(self, name: Str) -> Int? {
  @groups.values().first_where(group => group.name == name)?.id
}

// The name itself if no group has it, and otherwise the name with a number.
pub fn Grouping.unused_name(self, wanted: Str) -> Text {
  var name: Text = wanted, number = 1
  while @named(name) is not none {
    number += 1
    name = "{wanted} {number}"
  }

  name
}

pub spec fn Grouping.kind_of(self, id: Int) -> Kind? { @groups.get(id)?.kind }

// A deposit can go in any group, a structure only in a phase, and a phase in nothing.
pub spec fn Grouping.can_put(self, item: Item, into: Int?) -> Bool {
  match (item, into) {
    (:deposit(_), none) => true
    (:deposit(_), some(host)) => @groups.has(host)
    (:group(id), none) => @groups.has(id)
    (:group(id), some(host)) => @kind_of(id) == Kind.structure and @kind_of(host) == Kind.phase
  }
}

pub spec fn Grouping.allows(self, change: Change) -> Bool {
  match change {
    :move(items, into) => every item in items { @can_put(item, into) }
    :gather(items, :phase, _, parent) => parent is none and every item in items {
      if item is :group(id) { @kind_of(id) == Kind.structure }
    }
    :gather(items, :structure, _, parent) => (every item in items { item is :deposit(_) })
      and (if parent is some(host) { @kind_of(host) == Kind.phase })
    :rename(id, _) | :dissolve(id) => @groups.has(id)
  }
}

// Where a change should leave an item. `made` is the id of the group that it makes, if it makes
// one.
pub spec fn Grouping.parent_after(self, change: Change, made: Int, item: Item) -> Int? {
  match change {
    :move(items, into) if items.has(item) => into
    :gather(items, _, _, _) if items.has(item) => made
    :gather(_, _, _, parent) if item == :group(made) => parent
    :dissolve(id) if item == :group(id) => none
    :dissolve(id) if @parent_of(item) == id => @parent_of(:group(id))
    else => @parent_of(item)
  }
}

// All that there is to a group, apart from where it is and what's in it.
pub data Label { kind: Kind, name: Text }

pub spec fn Grouping.label_of(self, id: Int) -> Label? {
  group = try @groups.get(id)
  Label { kind: group.kind, name: group.name }
}

pub spec fn Grouping.label_after(self, change: Change, made: Int, id: Int) -> Label? {
  match change {
    :gather(_, kind, name, _) if id == made => Label { kind, name }
    :rename(renamed, name) if id == renamed => Label { kind: try @kind_of(id), name }
    :dissolve(gone) if id == gone => none
    else => @label_of(id)
  }
}

// This only keeps the outline in shape. It's `Phasing.regroup` that asks whether the evidence
// agrees.
pub fn Grouping.changed(self, change: Change) -> Grouping {
  claim succeeds == @allows(change)

  // What was named goes where it was sent, and everything else stays as it was.
  claim if succeeds {
    every item: Item {
      result.parent_of(item) == @parent_after(change, result.newest, item)
    }
  }

  claim if succeeds {
    every id: Int {
      result.label_of(id) == @label_after(change, result.newest, id)
    }
  }

  // A deposit only falls loose if it's sent to no group, or its only group is dissolved.
  claim if succeeds {
    every number: Int {
      result.homes.has(number) == match change {
        :move(items, into) if items.has(:deposit(number)) => into is not none
        :gather(items, _, _, _) if items.has(:deposit(number)) => true
        :dissolve(id) if @homes.get(number) == id => @parent_of(:group(id)) is not none
        else => @homes.has(number)
      }
    }
  }

  // A new group never takes the place of another, even of one that has gone.
  claim if succeeds {
    result.newest == @newest + Int(change is :gather(_, _, _, _))
  }

  var next = copy self
  match change {
    :move(items, into) => next.move_all(items, into)
    :gather(items, kind, name, parent) => {
      id = next.add(kind, name)
      next.move(:group(id), parent)
      next.move_all(items, id)
    }
    :rename(id, name) => next.rename(id, name)
    :dissolve(id) => next.dissolve(id)
  }

  next
}

fn Grouping.add(edit self, kind: Kind, name: Str) -> Int {
  id = @newest + 1
  @groups[id] = Group { id, kind, name }
  @newest = id
  id
}

fn Grouping.move_all(edit self, items: [Item], into: Int?) {
  claim succeeds == every item in items { (old self).can_put(item, into) }
  claim @newest == old @newest and every id: Int { @label_of(id) == (old self).label_of(id) }
  claim if succeeds {
    every item: Item {
      @parent_of(item) == if items.has(item) { into } else { (old self).parent_of(item) }
    }
  }

  for item in items { @move(item, into) }
}

fn Grouping.move(edit self, item: Item, into: Int?) {
  if into is some(id) and not @groups.has(id) { fail Misfit.gone }
  match item {
    :deposit(number) => if into is some(id) {
      @homes[number] = id
    } else {
      _ = @homes.swap_remove(number)
    }
    :group(id) => @move_group(id, into)
  }
}

fn Grouping.move_group(edit self, id: Int, into: Int?) {
  group = @groups.get(id) else fail Misfit.gone
  if into is some(parent) {
    if group.kind == :phase { fail Misfit.nested_phase }
    if @groups.get(parent)?.kind != Kind.phase { fail Misfit.nested_structure }
  }

  @groups[id] = Group { ..group, parent: into }
}

fn Grouping.rename(edit self, id: Int, name: Str) {
  group = @groups.get(id) else fail Misfit.gone
  @groups[id] = Group { ..group, name }
}

// What the group held passes to its phase, if it has one.
fn Grouping.dissolve(edit self, id: Int) {
  parent = (@groups.get(id) else fail Misfit.gone).parent
  for _, edit home in @homes {
    if home == id and parent is some(phase) { home = phase }
  }

  for _, edit group in @groups {
    if group.parent == id { group.parent = none }
  }

  @homes.retain((_, home) => home != id)
  @groups.retain((other, _) => other != id)
}

pub fn Grouping.keep_only(edit self, deposits: Set<Int>) {
  claim identical(@groups, old @groups)
  claim every number: Int {
    @homes.get(number) == if deposits.has(number) { (old @homes).get(number) } else { none }
  }

  @homes.retain((number, _) => deposits.has(number))
}
