// Dragging deposits and structures. Any element with a `data-item` takes a drop, so things can be
// carried between the outline, the tray and the drawings.
import browser
import extra/sortable/dragging
import ./dig
import ./drops { Target }
import ./grouping { Item }
import ./outline_rows { item_of }
import ./selection

live drag = dragging.drag<Item>(
  on.lift: lift(value),
  on.follow: aim(),
  on.drop: put_down(),
  on.cancel: let_go(),
)

var held = List<Item>()
var target: Target? = none

pub live is_carrying = not @held.is_empty()
pub live forecast = drops.forecast(dig.phasing, @held, @target)

pub fn press(item: Item, event: PointerEvent) { @drag.begin(item, event.handle) }

// The class that lights up a group, or the tray, while something is held over it.
pub fn glow(group: Int?) -> HtmlName {
  if @target == Target { group } { "drop-{@forecast.outlook.name}" } else { "drop-nothing" }
}

fn lift(item: Item) {
  @held = if selection.items.has(item) { dig.grouping.outermost(selection.items) } else { [item] }
  aim()
}

fn aim() {
  found = target_under_pointer()
  if found != @target { @target = found }
}

fn target_under_pointer() -> Target? {
  element = try document.element_from_point(@drag.pointer.x, @drag.pointer.y)
  if element.closest(".tray") is not none { return Target { group: none } }
  id = try (try element.closest("[data-item]")).get_attribute("data-item")
  drops.target_for(dig.grouping, @held, item_of(id))
}

// A drop that forms a circle is tried all the same, so that its refusal is explained.
fn put_down() {
  if @target is some(place) and @forecast.outlook != :nothing {
    if dig.regroup(:move(@held, place.group)) {
      if place.group is some(id) {
        selection.select(:group(id))
      } else {
        selection.select_all(@held)
      }
    }
  }

  let_go()
}

fn let_go() { (@held, @target) = ([], none) }

task cancel_on_escape {
  run while @is_carrying

  await Window.wait_for_key("Escape")
  @drag.stop()
  let_go()
}

task scroll_outline {
  run while @is_carrying

  var last_frame = await Window.next_frame()
  loop {
    now = await Window.next_frame()
    if outline_under_pointer() is some(outline) {
      @drag.scroll_near_edges(outline, now - last_frame)
    }

    aim()
    last_frame = now
  }
}

fn outline_under_pointer() -> HTMLElement? {
  element = try document.element_from_point(@drag.pointer.x, @drag.pointer.y)
  (try element.closest(".groups [role=tree]")).as<HTMLElement>()
}

pub view Ghost() {
  first = @held.first() else return

  <div
    class="carried {@forecast.outlook.name}"
    role="status"
    style.--x="{@drag.pointer.x}px"
    style.--y="{@drag.pointer.y}px"
  >
    <b>
      if @held.size == 1 { {dig.grouping.name_of(first)} } else { "{@held.size} items" }
    </b>
    <span>{@forecast.text}</span>
  </div>
}
