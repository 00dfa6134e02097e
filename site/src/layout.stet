// Arranges boxes in rows, with lines that run down between them and never pass behind one.
import graph

// Row 0 is at the top.
pub data Node { row: Size, width: F64, height: F64 }
pub data Frame { x: F64, y: F64, width: F64, height: F64 }
pub data Gaps { across: F64, down: F64 }

// There's a frame for each node, and an SVG path for each line.
pub data Layout { frames: List<Frame>, paths: List<Text>, width: F64, height: F64 }

const sweeps = 7

// A node's place in its row, or the place where a line passes through a row.
type Slot { row: Size, width: F64, middle: F64 = 0.0, above: List<Int> = [], below: List<Int> = [] }

// The top and bottom of a row.
type Band { top: F64, bottom: F64 }

// Each line runs from a node to one in a lower row.
pub fn arrange(nodes: [Node], lines: [(Int, Int)], gaps: Gaps) -> Layout {
  var slots = nodes.map(node => Slot { row: node.row, width: node.width })
  var routes = List<List<Int>>()
  for (upper, lower) in lines { routes.push(thread(edit slots, upper, lower)) }

  var width = 0.0
  for i, island in islands(slots) {
    untangle(edit slots, island, gaps.across)
    width = shift_to(edit slots, island, if i == 0 { 0.0 } else { width + 2.0 * gaps.across })
  }

  bands = bands_for(nodes, gaps.down)
  frames =
    List.filled_by(nodes.size, i => frame_for(nodes[i], slots[i].middle, bands[nodes[i].row]))
  paths = routes.map(route => path_along(route, slots, frames, bands))
  Layout { frames, paths, width, height: bands.last()?.bottom else 0.0 }
}

// Gives a line a slot in each row that it crosses, and returns its slots from end to end.
fn thread(edit slots: List<Slot>, upper: Int, lower: Int) -> List<Int> {
  var route: List<Int> = [upper]
  (first, last) = (slots[upper].row + 1, slots[lower].row)
  for row in first..last {
    route.push(slots.size)
    slots.push(Slot { row, width: 0.0 })
  }

  route.push(lower)
  for i in 1..route.size {
    slots[route[i - 1]].below.push(route[i])
    slots[route[i]].above.push(route[i - 1])
  }

  route
}

// The sets of slots that lines join. Those that have no lines share one, to save width.
fn islands(slots: [Slot]) -> List<List<Int>> {
  var found = List<List<Int>>(), strays = List<Int>(), seen = Set<Int>()
  for i, slot in slots {
    if slot.above.is_empty() and slot.below.is_empty() {
      strays.push(i)
    } else if not seen.has(i) {
      var island = List<Int>()
      for member in graph.reachable([Int(i)], at => slots[at].above + slots[at].below) {
        seen.add(member)
        island.push(member)
      }

      found.push(island.sorted())
    }
  }

  if not strays.is_empty() { found.push(strays) }
  found
}

// Sweeps down and up by turns, drawing each slot toward its neighbors in the row just done.
fn untangle(edit slots: List<Slot>, island: [Int], gap: F64) {
  var rows = List.filled((island.map(at => slots[at].row).max() else 0) + 1, List<Int>())
  for at in island { rows[slots[at].row].push(at) }
  for sweep in 0..sweeps {
    is_downward = sweep % 2 == 0
    for row in rows {
      wishes = row.map(at => (wish(slots, at, is_downward), at))
      settle(edit slots, wishes, gap)
    }

    rows.reverse()
  }
}

fn wish(slots: [Slot], at: Int, is_downward: Bool) -> F64 {
  neighbors = if is_downward { slots[at].above } else { slots[at].below }
  if neighbors.is_empty() { return slots[at].middle }
  neighbors.sum(other => slots[other].middle) / F64(neighbors.size)
}

// Slots that touch, and so move as one. `pull` is the sum of where each would have the run begin.
type Run { size: Int, width: F64, pull: F64 }

fn Run.left(self) -> F64 { @pull / F64(@size) }

// Puts a row's slots as near to their wishes as they can go without overlapping.
fn settle(edit slots: List<Slot>, take wishes: List<(F64, Int)>, gap: F64) {
  wishes.sort_with((a, b) => a.0 < b.0)
  var runs = List<Run>()
  for (middle, at) in wishes {
    var run = Run { size: 1, width: slots[at].width + gap, pull: middle - slots[at].width / 2.0 }

    while runs.last() is some(last) and last.left() + last.width > run.left() {
      pull = last.pull + run.pull - last.width * F64(run.size)
      run = Run { size: last.size + run.size, width: last.width + run.width, pull }
      runs.pop()
    }

    runs.push(run)
  }

  var done = 0
  for run in runs {
    var left = run.left()
    done += run.size
    for (_, at) in wishes[done - run.size..done] {
      slots[at].middle = left + slots[at].width / 2.0
      left += slots[at].width + gap
    }
  }
}

// Moves an island so that it begins at `left`, and returns where it ends.
fn shift_to(edit slots: List<Slot>, island: [Int], left: F64) -> F64 {
  var begins = slots[island[0]].middle, ends = left
  for at in island {
    begins = min(begins, slots[at].middle - slots[at].width / 2.0)
  }

  for at in island {
    slots[at].middle += left - begins
    ends = max(ends, slots[at].middle + slots[at].width / 2.0)
  }

  ends
}

fn bands_for(nodes: [Node], gap: F64) -> List<Band> {
  var heights = List.filled(nodes.map(node => node.row + 1).max() else 0, 0.0)
  for node in nodes { heights[node.row] = max(heights[node.row], node.height) }

  var bands = List<Band>(), top = 0.0
  for height in heights {
    bands.push(Band { top, bottom: top + height })
    top += height + gap
  }

  bands
}

fn frame_for(node: Node, middle: F64, band: Band) -> Frame {
  Frame {
    x: middle - node.width / 2.0,
    y: (band.top + band.bottom - node.height) / 2.0,
    width: node.width,
    height: node.height,
  }
}

// A line is upright within a row, and only bends in the gap between two.
fn path_along(route: [Int], slots: [Slot], frames: [Frame], bands: [Band]) -> Text {
  (upper, lower) = (frames[route[0]], frames[route[route.size - 1]])
  var path = "M{slots[route[0]].middle.to_fixed(1)} {upper.y + upper.height}"
  for i in 1..route.size {
    (from, to) = (slots[route[i - 1]], slots[route[i]])
    (top, bottom) = (bands[from.row].bottom, bands[to.row].top)
    (start, end, halfway) = (from.middle.to_fixed(1), to.middle.to_fixed(1), (top + bottom) / 2.0)
    path.add("V{top}C{start} {halfway} {end} {halfway} {end} {bottom}")
  }

  "{path}V{lower.y}"
}
