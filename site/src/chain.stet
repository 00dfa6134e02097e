// A chain of records, drawn as a section is, with the latest deposit on top.
import ./citing
import ./evidence { Link, Step }
import ./grouping { Grouping }
import ./marks { tone }
import ./record { Dating, Entry, Record }

// The record and the grouping are parameters, since a refusal's chains are in ones that never took
// effect. Only entries that are in `known` are cited by number. `beside` is drawn after each one.
pub view Chain(
  record: Record,
  grouping: Grouping,
  steps: [Step],
  known: Record,
  beside: view(Entry),
) {
  <ol class="chain">
    for i, step in steps.reversed() key i {
      if i == 0 {
        <Layer record={record} grouping={grouping} number={step.link.later()}/>
      } else if steps[steps.size - i].link.earlier() != step.link.later() {
        <li class="joint grouped">"is in {grouping.name_of(step.to)} with"</li>
        <Layer record={record} grouping={grouping} number={step.link.later()}/>
      }
      <Joint link={step.link} known={known} beside={beside}/>
      <Layer record={record} grouping={grouping} number={step.link.earlier()}/>
    }
  </ol>
}

view Layer(record: Record, grouping: Grouping, number: Int) {
  live holders = grouping.holders(:deposit(number)).map(id => grouping.name_of(:group(id)))

  <li class="layer {tone(grouping, :deposit(number))}">
    <div><b>"{number}"</b> " {record.description_of(number)}"</div>
    <small>
      if @holders.is_empty() { "Loose" } else { {@holders.join(" · ")} }
    </small>
  </li>
}

view Joint(link: Link, known: Record, beside: view(Entry)) {
  live is_new = citing.has_new_entry(link, known)

  match link {
    :observed(seen) => <li class="joint" class.new={@is_new}>
      "lies over" <cite><Label entry={:observation(seen)} known={known}/> " {seen.source}"</cite>
      beside(:observation(seen))
    </li>
    :dated(earlier, later) => <li class="joint dated" class.new={@is_new}>
      "is dated after"
      for date in [later, earlier] {
        <div><DateCite date={date} known={known}/> beside(:date(date))</div>
      }
    </li>
  }
}

view DateCite(date: Dating, known: Record) {
  <cite>
    <Label entry={:date(date)} known={known}/>
    " dates {date.deposit} to {date.years()}" if date.is_reused { " or later" }
  </cite>
}

pub view Label(entry: Entry, known: Record) {
  <b class.new={not known.has(entry)}>{citing.label(entry, known)}</b>
}
