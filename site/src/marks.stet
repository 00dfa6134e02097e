// The colors and small pictures by which things are known all over the page.
import ./dig
import ./grouping { Grouping, Item }
import ./record { Material }
import ./selection

const tone_count = 10

// Which of the style sheet's tones belongs to the phase that an item is, or is in.
pub fn tone(grouping: Grouping, item: Item) -> HtmlName {
  outermost = grouping.holders(item).last().map(id => Item.group(id)) else item
  var position = 0
  for id, group in grouping.groups {
    if group.kind != :phase { continue }
    if outermost == :group(id) { return "tone-{position % tone_count}" }
    position += 1
  }

  "tone-none"
}

// These follow the conventions of a section drawing.
pub table drawing(material: Material) -> Literal {
  :peat      => "M1 4h6M10 4h5M3 8h9M1 12h4M8 12h7"
  :silt      => "M1 5q3.5-3 7 0t7 0M1 11q3.5-3 7 0t7 0"
  :sand      => "M3 4h.5M8 3h.5M13 5h.5M5 8h.5M10 8h.5M2 12h.5M8 13h.5M13 12h.5"
  :stone     => "M2 9l3-6l7 1l2 6l-4 3h-6z"
  :brushwood => "M1 13l13-10M2 5l13 7M6 9l-1-6M9 9l1 5"
  :timber    => "M8 2a6 6 0 1 0 .01 0M8 5.5a2.5 2.5 0 1 0 .01 0"
  :stake     => "M5.5 1.5h5v8l-2.5 5l-2.5-5z"
  :find      => "M8 2l6 11h-12zM8 9v.5"
  :other     => "M3 3h10v10h-10z"
}

pub view Mark(item: Item) {
  <svg class="mark {tone(dig.grouping, item)}" viewBox="0 0 16 16" aria-hidden="true">
    match item {
      :deposit(number) => <path
        d={drawing(dig.record.deposits.get(number)?.material else Material.other)}
      />
      :group(id) => if dig.grouping.groups.get(id)?.kind is some(:phase) {
        <rect class="phase" x="1" y="2" width="14" height="12" rx="3"/>
      } else {
        <rect x="2" y="4" width="12" height="8" rx="2"/>
      }
    }
  </svg>
}

// A phase's number, in a pill so that it isn't taken for a deposit's. Other groups have none.
pub view NumberPill(id: Int) {
  number = dig.phase_numbers.get(id) else return

  <span
    class="phase-number {tone(dig.grouping, :group(id))}"
    class.unsettled={not number.is_settled()}
    role="img"
    aria-label={number.in_words()}
    data-tip={number.in_words()}
  >
    {number.text()}
  </span>
}

// Names an item, and selects it when pressed.
pub view ItemButton(item: Item, note: Str = "") {
  <button class="plain line" on.click={selection.select(item)}>
    <Mark item={item}/>
    <span class="name">
      match item {
        :deposit(number) => { <b>"{number}"</b> " {dig.record.description_of(number)}" }
        :group(_) => "{dig.grouping.name_of(item)}"
      }
    </span>
    <small class="muted">{note}</small>
  </button>
}
