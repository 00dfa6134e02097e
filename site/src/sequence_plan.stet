// Where each group goes in the drawing of the sequence. A line joins two groups only if one is the
// very next after the other, so groups that no lines lead between are unordered.
import ./layout { Frame, Gaps, Node, arrange }
import ./numbering { Numbers, PhaseNumber }
import ./phasing { Phasing }

pub const title_height = 31.0
const padding = 11.0
const longest_name = 26

pub data Line { earlier: Int, later: Int, path: Text, needs_dates: Bool }
pub data Placed { key id: Int, frame: Frame, inside: Plan }
pub data Plan { groups: List<Placed>, lines: List<Line>, width: F64, height: F64 }

pub fn plan(phasing: Phasing, numbers: Numbers, parent: Int? = none) -> Plan {
  claim every drawn in result.lines { is_joined(phasing, parent, drawn.earlier, drawn.later) }
  claim every a: Int {
    every b: Int {
      if is_joined(phasing, parent, a, b) {
        any drawn in result.lines { drawn.earlier == a and drawn.later == b }
      }
    }
  }

  ids = phasing.latest_first(parent)
  pairs = joined_pairs(phasing, parent)
  ends = pairs.map(((earlier, later)) => (position(ids, later), position(ids, earlier)))
  insides = ids.map(id => plan(phasing, numbers, id))
  var nodes = List<Node>()
  for at, id in ids {
    (width, height) = size_of(phasing, id, numbers.get(id), insides[at])
    lines_up = ends.filter(((_, lower)) => lower == at)
    row = lines_up.map(((upper, _)) => nodes[upper].row + 1).max() else 0
    nodes.push(Node { row, width, height })
  }

  gaps = if parent is none {
    Gaps { across: 22.0, down: 26.0 }
  } else {
    Gaps { across: 8.0, down: 13.0 }
  }

  drawn = arrange(nodes, ends, gaps)
  Plan {
    groups: List.filled_by(ids.size, i => Placed {
      id: ids[i],
      frame: drawn.frames[i],
      inside: insides[i],
    }),
    lines: lines_for(phasing, pairs, drawn.paths),
    width: drawn.width,
    height: drawn.height,
  }
}

spec fn is_joined(phasing: Phasing, parent: Int?, earlier: Int, later: Int) -> Bool {
  phasing.grouping.has_group_in(parent, :group(earlier)) and phasing.is_just_before(earlier, later)
}

fn joined_pairs(phasing: Phasing, parent: Int?) -> List<(Int, Int)> {
  claim every a: Int {
    every b: Int { result.has((a, b)) == is_joined(phasing, parent, a, b) }
  }

  ids = phasing.latest_first(parent)
  var pairs = List<(Int, Int)>()
  for at, id in ids {
    invariant every a: Int {
      every b: Int {
        pairs.has((a, b)) == (ids[..at].has(a) and phasing.is_just_before(a, b))
      }
    }

    pairs.append(phasing.next_after(id).map(next => (id, next)))
  }

  pairs
}

fn position(ids: [Int], id: Int) -> Int { ids.find(id) else panic("a line joins siblings") }

fn lines_for(phasing: Phasing, pairs: [(Int, Int)], paths: [Text]) -> List<Line> {
  claim result.size == pairs.size
  claim every i, pair in pairs { (result[i].earlier, result[i].later) == pair }

  List.filled_by(pairs.size, i => line(phasing, pairs[i].0, pairs[i].1, paths[i]))
}

fn line(phasing: Phasing, earlier: Int, later: Int, path: Str) -> Line {
  chain = phasing.why_before(earlier, later) else panic("a line joins groups that are in order")
  Line { earlier, later, path, needs_dates: chain.any(step => step.link is :dated(_, _)) }
}

// Text can't be measured here, so its width is guessed generously from its length.
fn size_of(phasing: Phasing, id: Int, number: PhaseNumber?, inside: Plan) -> (F64, F64) {
  group = phasing.grouping.group(id)
  letters = F64(shortened(group.name).char_count())
  match group.kind {
    :structure => (max(126.0, 38.0 + 6.8 * letters), 27.0)
    :phase => (
      max(inside.width + 2.0 * padding, max(250.0, 125.0 + room_for(number) + 8.6 * letters)),
      title_height + inside.height + padding,
    )
  }
}

pub fn pill_width(number: PhaseNumber) -> F64 { 12.0 + 8.0 * F64(number.text().char_count()) }

// How far a phase's name moves over for its number.
pub fn room_for(number: PhaseNumber?) -> F64 { number.map(it => pill_width(it) + 7.0) else 0.0 }

pub fn shortened(name: Str) -> Text {
  if name.char_count() <= longest_name { name } else { "{name.first_chars(longest_name - 1)}…" }
}
