// A chain of records, drawn as a section is, with the latest deposit on top.
import ./evidence { Link, Step }
import ./grouping { Grouping }
import ./marks { tone }
import ./record { Dating, Record }

// The record and the grouping are parameters, since a refusal's chains are in ones that never took
// effect.
pub view Chain(record: Record, grouping: Grouping, steps: [Step]) {
  <ol class="chain">
    for i, step in steps.reversed() key i {
      if i == 0 {
        <Layer record={record} grouping={grouping} number={step.link.later()}/>
      } else if steps[steps.size - i].link.earlier() != step.link.later() {
        <li class="joint grouped">"is in {grouping.name_of(step.to)} with"</li>
        <Layer record={record} grouping={grouping} number={step.link.later()}/>
      }
      <Joint link={step.link}/>
      <Layer record={record} grouping={grouping} number={step.link.earlier()}/>
    }
  </ol>
}

view Layer(record: Record, grouping: Grouping, number: Int) {
  live holders = grouping.holders(:deposit(number)).map(id => grouping.name_of(:group(id)))

  <li class="layer {tone(grouping, :deposit(number))}">
    <div><b>"{number}"</b> " {record.description_of(number)}"</div>
    <small>
      if @holders.is_empty() { "Loose" } else { {@holders.join(" · ")} }
    </small>
  </li>
}

view Joint(link: Link) {
  match link {
    :observed(seen) => <li class="joint">
      "lies over" <cite><b>"O{seen.id}"</b> " {seen.source}"</cite>
    </li>
    :dated(earlier, later) => <li class="joint dated">
      "is dated after" <DateCite date={later}/><DateCite date={earlier}/>
    </li>
  }
}

view DateCite(date: Dating) {
  <cite>
    <b>"D{date.id}"</b> " dates {date.deposit} to {date.years()}" if date.is_reused { " or later" }
  </cite>
}
