// The pane that explains whatever is selected.
import icons { Icon }
import ./chain { Label }
import ./citing
import ./dig
import ./grouping { Item }
import ./marks { ItemButton, NumberPill, tone }
import ./move_menu { MoveMenu }
import ./naming
import ./overview { Overview }
import ./record { Dating }
import ./relations { Comparison, Relations }
import ./selection
import ./standings { Note }
import ./welcome { Welcome }
import ./wording
import ./years

pub view Inspector() {
  <aside class="inspector" aria-label="Details" tabindex="-1">
    match selection.items {
      [] => { <Welcome/> <Overview/> }
      [:group(id)] => <GroupDetails key={id} id={id}/>
      [:deposit(number)] => <DepositDetails key={number} number={number}/>
      else => <Several items={selection.items}/>
    }
  </aside>
}

view Heading(caption: Str, title: Str, group: Int? = none, children: view(), ...header) {
  <header ...>
    <hgroup>
      <p class="caption">{caption}</p>
      if group is some(id) { <NumberPill id={id}/> }
      <h2>{title}</h2>
    </hgroup>
    <button class="ghost icon small" aria-label="Clear the selection" on.click={selection.clear()}>
      <Icon name={icons.x}/>
    </button>
    <div class="actions"><MoveMenu selected={selection.items}/> children()</div>
  </header>
}

view GroupDetails(id: Int) {
  live size = dig.grouping.deposits_in(id).size.with_noun("deposit", "deposits")

  group = dig.grouping.groups.get(id) else return

  <Heading
    class={tone(dig.grouping, :group(id))}
    caption="A {group.kind.name} of {@size}"
    title={group.name}
    group={id}
  >
    <button class="small" on.click={naming.ask(:rename(id))}>"Rename"</button>
    <button class="small" on.click={dig.regroup(:dissolve(id))}>"Ungroup"</button>
  </Heading>
  if dig.phase_numbers.get(id) is some(number) and not number.is_settled() {
    <p class="muted open-number">"{number.in_words()}. The evidence doesn't say which."</p>
  }
  <Years item={:group(id)}/>
  <Relations id={id}/>
}

view DepositDetails(number: Int) {
  live above = dig.record.observations.values().filter(seen => seen.lower == number)
  live below = dig.record.observations.values().filter(seen => seen.upper == number)
  live aside = dig.record.entries_aside().filter(entry => entry.is_about(number))

  deposit = dig.record.deposits.get(number) else return

  <Heading
    class={tone(dig.grouping, :deposit(number))}
    caption="Deposit · {deposit.material.label}"
    title="{number} {deposit.description}"
  />
  <Years item={:deposit(number)}/>
  if dig.grouping.homes.has(number) {
    <section class="holders">
      <h3>"Part of"</h3>
      for id in dig.grouping.holders(:deposit(number)) { <ItemButton item={:group(id)}/> }
    </section>
  }
  <section class="under">
    <h3>"Lies under"</h3>
    for seen in @above {
      <ItemButton item={:deposit(seen.upper)} note={citing.recorded_label(:observation(seen))}/>
    }
    if @above.is_empty() {
      <Nothing
        side="over"
        has_aside={@aside.any(it => it is :observation(seen) and seen.lower == number)}
      />
    }
  </section>
  <section class="over">
    <h3>"Lies over"</h3>
    for seen in @below {
      <ItemButton item={:deposit(seen.lower)} note={citing.recorded_label(:observation(seen))}/>
    }
    if @below.is_empty() {
      <Nothing
        side="under"
        has_aside={@aside.any(it => it is :observation(seen) and seen.upper == number)}
      />
    }
  </section>
  if not @aside.is_empty() {
    <section>
      <h3>"Not counted"</h3>
      for entry in @aside key entry {
        <div class="aside">
          <p><Label entry={entry} known={dig.record}/> " {wording.statement(entry)}"</p>
          <Note entry={entry}/>
        </div>
      }
    </section>
  }
}

view Nothing(side: Str, has_aside: Bool) {
  <p class="muted">
    if has_aside {
      "What was recorded {side} it is set aside."
    } else {
      "Nothing was recorded {side} it."
    }
  </p>
}

view Several(items: [Item]) {
  <Heading class="tone-none" caption="Selection" title="{items.size} selected"/>
  <section>
    for item in items key item { <ItemButton item={item}/> }
  </section>
  if items is [:group(a), :group(b)] { <Comparison a={a} b={b}/> }
}

view Years(item: Item) {
  live span = dig.spans.of(item)

  <section class="years">
    <h3>"Possible dates"</h3>
    <strong>{@span.text()}</strong>
    <Limit date={@span.not_before} side="earlier" year={@span.not_before?.earliest}/>
    <Limit date={@span.not_after} side="later" year={@span.not_after?.latest}/>
  </section>
}

view Limit(date: Dating?, side: Str, year: years.Year?) {
  <small class="muted">
    if date is some(cause) and year is some(limit) {
      "No {side} than {years.show(limit)}, by {citing.recorded_label(:date(cause))} on "
      <button class="link" on.click={selection.select(:deposit(cause.deposit))}>
        "{cause.deposit}"
      </button>
    } else {
      "No date stops it being {side}"
    }
  </small>
}
