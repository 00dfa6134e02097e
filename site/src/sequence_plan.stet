// Where each group goes in the drawing of the sequence. A line joins two groups only if one is the
// very next after the other, so groups that no lines lead between are unordered.
import ./layout { Frame, Gaps, Node, arrange }
import ./phasing { Phasing }

pub const title_height = 31.0
const padding = 11.0
const longest_name = 26

pub data Line { earlier: Int, later: Int, path: Text, needs_dates: Bool }
pub data Placed { key id: Int, frame: Frame, inside: Plan }
pub data Plan { groups: List<Placed>, lines: List<Line>, width: F64, height: F64 }

pub fn plan(phasing: Phasing, parent: Int? = none) -> Plan {
  ids = phasing.latest_first(parent)
  insides = ids.map(id => plan(phasing, id))
  var nodes = List<Node>(), ends = List<(Int, Int)>()
  for at, id in ids {
    uppers = phasing.next_after(id).filter_map(next => ids.find(next))
    for upper in uppers { ends.push((upper, at)) }
    (width, height) = size_of(phasing, id, insides[at])
    row = uppers.map(upper => nodes[upper].row + 1).max() else 0
    nodes.push(Node { row, width, height })
  }

  gaps = if parent is none {
    Gaps { across: 22.0, down: 26.0 }
  } else {
    Gaps { across: 8.0, down: 13.0 }
  }

  drawn = arrange(nodes, ends, gaps)
  Plan {
    groups: List.filled_by(ids.size, i => Placed {
      id: ids[i],
      frame: drawn.frames[i],
      inside: insides[i],
    }),
    lines: List.filled_by(
      ends.size,
      i => line(phasing, ids[ends[i].1], ids[ends[i].0], drawn.paths[i]),
    ),
    width: drawn.width,
    height: drawn.height,
  }
}

fn line(phasing: Phasing, earlier: Int, later: Int, path: Str) -> Line {
  chain = phasing.why_before(earlier, later) else panic("a line joins groups that are in order")
  Line { earlier, later, path, needs_dates: chain.any(step => step.link is :dated(_, _)) }
}

// Text can't be measured here, so its width is guessed generously from its length.
fn size_of(phasing: Phasing, id: Int, inside: Plan) -> (F64, F64) {
  group = phasing.grouping.group(id)
  letters = F64(shortened(group.name).char_count())
  match group.kind {
    :structure => (max(126.0, 38.0 + 6.8 * letters), 27.0)
    :phase => (
      max(inside.width + 2.0 * padding, max(250.0, 125.0 + 8.6 * letters)),
      title_height + inside.height + padding,
    )
  }
}

pub fn shortened(name: Str) -> Text {
  if name.char_count() <= longest_name { name } else { "{name.first_bytes(longest_name - 1)}…" }
}
