// Each group's possible years as a bar, with the dates of its own timbers marked on it.
import ./citing
import ./dig
import ./marks { NumberPill, tone }
import ./selection
import ./year_scale { Scale }
import ./years

pub view Timeline() {
  live found = Scale.covering(dig.record.dates.values())

  if @found is some(scale) and not dig.grouping.groups.is_empty() {
    <div class="timeline">
      <div class="lane axis">
        <span></span>
        <span class="track">
          for year in scale.ticks() {
            <small style.left="{scale.percent(year)}%">{years.show(year)}</small>
          }
        </span>
      </div>
      for id in dig.phasing.outline_order() { <Lane id={id} scale={scale}/> }
      <p>
        "A bar is where a group can fall, and not how long it lasted. It fades where no date limits it. Solid marks are its dated timbers, and hollow ones are reused wood."
      </p>
    </div>
  } else {
    <p class="empty">"The timeline needs at least one group and one dated timber."</p>
  }
}

view Lane(id: Int, scale: Scale) {
  live span = dig.spans.of(:group(id))
  live left = @span.not_before.map(date => scale.percent(date.earliest)) else 0.0
  live right = @span.not_after.map(date => scale.percent(date.latest)) else 100.0
  live dates = dig.record.dates.values().filter(date => dig.grouping.homes.get(date.deposit) == id)

  group = dig.grouping.groups.get(id) else return
  number = dig.phase_numbers.get(id).map(it => "{it.in_words()}, ") else ""

  <button
    class="plain lane {group.kind.name} {tone(dig.grouping, :group(id))}"
    class.outermost={group.parent is none}
    class.picked={selection.items.has(:group(id))}
    aria-label="{group.name}, {number}{@span.text()}"
    on.click={selection.select(:group(id))}
  >
    <span class="label">
      <span class="title"><NumberPill id={id}/><span class="name">{group.name}</span></span>
      if not dig.phasing.unordered_with(id).is_empty() {
        <small class="warning">"unordered"</small>
      }
    </span>
    <span class="track">
      for year in scale.ticks() {
        <span class="tick" style.left="{scale.percent(year)}%"></span>
      }
      <span
        class="bar"
        class.open-start={@span.not_before is none}
        class.open-end={@span.not_after is none}
        data-tip={@span.text()}
        style.left="{@left}%"
        style.width="{@right - @left}%"
      ></span>
      for date in @dates {
        start = scale.percent(date.earliest)
        <span
          class="timber"
          class.reused={date.is_reused}
          data-tip="{citing.recorded_label(:date(date))} dates {date.deposit} to {date.years()}"
          style.left="{start}%"
          style.width="{scale.percent(date.latest) - start}%"
        ></span>
      }
    </span>
  </button>
}
