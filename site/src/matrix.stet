import ./citing
import ./dig
import ./figure { Figure, Shape }
import ./layout { Frame }
import ./matrix_plan { plan }
import ./selection

pub view Matrix() {
  live whole = plan(dig.phasing)

  <Figure
    label="The matrix of deposits"
    caption="Each line is one observation, of a deposit lying over another. A dot marks a dated timber."
    width={@whole.width}
    height={@whole.height}
  >
    for (seen, path) in @whole.lines key seen.id {
      <path class="observation" class.lit={is_lit(seen.upper) or is_lit(seen.lower)} d={path}>
        <title>"{citing.recorded_label(:observation(seen))}: {seen.upper} over {seen.lower}"</title>
      </path>
    }
    for (number, frame) in @whole.deposits key number { <Cell number={number} frame={frame}/> }
  </Figure>
}

view Cell(number: Int, frame: Frame) {
  <Shape
    class="cell"
    class.lit={is_lit(number)}
    class.loose={not dig.grouping.homes.has(number)}
    item={:deposit(number)}
    x={frame.x}
    y={frame.y}
  >
    <rect width={frame.width} height={frame.height} rx="3">
      <title>{dig.record.description_of(number)}</title>
    </rect>
    <text x={frame.width / 2.0} y="13">"{number}"</text>
    if not dig.record.dates_of(number).is_empty() {
      <circle cx={frame.width - 1.0} cy="1" r="3.5"/>
    }
  </Shape>
}

// The deposit is selected, or is in a group that is.
fn is_lit(number: Int) -> Bool {
  selection.items.has(:deposit(number))
    or dig.grouping.holders(:deposit(number)).any(id => selection.items.has(:group(id)))
}
