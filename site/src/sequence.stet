// The phases as blocks in a section, each hatched with what it's mostly made of.
import ./dig
import ./figure { Figure, Shape }
import ./marks { drawing }
import ./numbering { PhaseNumber }
import ./record { Material }
import ./sequence_plan { Placed, Plan, pill_width, plan, room_for, shortened, title_height }

pub view Sequence() {
  live whole = plan(dig.phasing, dig.phase_numbers)

  <Figure
    label="The sequence of phases"
    caption="Lines lead up to later groups, and only lines show order. A dashed line rests on dates."
    width={@whole.width}
    height={@whole.height}
  >
    <Level level={@whole} x={0.0} y={0.0}/>
  </Figure>
}

view Level(level: Plan, x: F64, y: F64) {
  <g transform="translate({x} {y})">
    for line in level.lines key (line.earlier, line.later) {
      <path class="order" class.dated={line.needs_dates} d={line.path}>
        <title>
          "{dig.grouping.name_of(:group(line.earlier))} before {dig.grouping.name_of(:group(line.later))}"
        </title>
      </path>
    }
    for placed in level.groups {
      frame = placed.frame
      if dig.grouping.groups.get(placed.id)?.kind is some(:phase) {
        <PhaseBlock placed={placed}/>
        <Level
          level={placed.inside}
          x={frame.x + (frame.width - placed.inside.width) / 2.0}
          y={frame.y + title_height}
        />
      } else {
        <StructureCard placed={placed}/>
      }
    }
  </g>
}

view PhaseBlock(placed: Placed) {
  (id, frame) = (placed.id, placed.frame)
  number = dig.phase_numbers.get(id)

  <Shape class="block" item={:group(id)} x={frame.x} y={frame.y}>
    <pattern id="hatch-{id}" width="44" height="36" y={title_height} patternUnits="userSpaceOnUse">
      if main_material(id) is some(material) {
        <path class="hatch" d={drawing(material)} transform="translate(5 2)"/>
        <path class="hatch" d={drawing(material)} transform="translate(27 20)"/>
      }
    </pattern>
    <rect class="ground" width={frame.width} height={frame.height} rx="9"/>
    <rect
      y={title_height}
      width={frame.width}
      height={frame.height - title_height - 4.0}
      fill="url(#hatch-{id})"
    />
    if number is some(it) { <Pill number={it}/> }
    <text class="name" x={11.0 + room_for(number)} y="21">
      {shortened(dig.grouping.name_of(:group(id)))}
    </text>
    <text class="years" x={frame.width - 11.0} y="20">{dig.spans.of(:group(id)).text()}</text>
  </Shape>
}

view Pill(number: PhaseNumber) {
  width = pill_width(number)

  <g class="phase-number" class.unsettled={not number.is_settled()} data-tip={number.in_words()}>
    <rect x="11" y="6" width={width} height="20" rx="10"/>
    <text x={11.0 + width / 2.0} y="20.5">{number.text()}</text>
  </g>
}

view StructureCard(placed: Placed) {
  (id, frame) = (placed.id, placed.frame)

  <Shape class="tile" item={:group(id)} x={frame.x} y={frame.y}>
    <rect class="ground" width={frame.width} height={frame.height} rx="5"/>
    if main_material(id) is some(material) {
      <path class="glyph" d={drawing(material)} transform="translate(7 5.5)"/>
    }
    <text x="29" y="18">{shortened(dig.grouping.name_of(:group(id)))}</text>
  </Shape>
}

fn main_material(id: Int) -> Material? {
  found =
    dig.grouping.deposits_in(id).filter_map(number => dig.record.deposits.get(number)?.material)
  if found.is_empty() { return none }
  Material.all.max_by(material => found.count(other => other == material))
}
