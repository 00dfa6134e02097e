// Where each deposit goes in the Harris matrix, which has one line for each observation.
import ./events { Event, successions }
import ./layout { Frame, Gaps, Node, arrange }
import ./phasing { Phasing }
import ./record { Observation }

const strays_per_row = 12

pub data Plan {
  deposits: List<(Int, Frame)>,
  lines: List<(Observation, Text)>,
  width: F64,
  height: F64,
}

pub fn plan(phasing: Phasing) -> Plan {
  numbers = phasing.record.deposits.keys().sorted()
  observations = phasing.record.observations.values()
  ends = observations.map(seen => (position(numbers, seen.upper), position(numbers, seen.lower)))
  drawn = arrange(nodes_for(phasing, numbers), ends, Gaps { across: 4.0, down: 14.0 })
  Plan {
    deposits: List.filled_by(numbers.size, i => (numbers[i], drawn.frames[i])),
    lines: List.filled_by(observations.size, i => (observations[i], drawn.paths[i])),
    width: drawn.width,
    height: drawn.height,
  }
}

fn position(sorted: [Int], number: Int) -> Int { sorted.partition_point(other => other < number) }

// A deposit goes below everything that's known to be later, in its own trench or another, so each
// phase forms a band across the drawing. Those that nothing is known about are laid out in a block.
fn nodes_for(phasing: Phasing, numbers: [Int]) -> List<Node> {
  var rows = Map<Event, Size>()
  for (earlier, later) in successions(phasing).reversed() {
    under = rows.get_or_insert(later, 0) + (if later is :laid(_) { 1 } else { 0 })
    rows[earlier] = max(rows.get(earlier) else 0, under)
  }

  var nodes = List<Node>(), strays = 0
  for number in numbers {
    row = rows.get(:laid(number)) else (strays / strays_per_row)
    if not rows.has(:laid(number)) { strays += 1 }
    nodes.push(Node { row, width: 7.0 + 7.0 * F64(max("{number}".size, 3)), height: 18.0 })
  }

  nodes
}
