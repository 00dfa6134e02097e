// What the drawings share: a frame to zoom in, and shapes that can be selected, dragged and dropped
// on.
import extra/zoomable { Zoomable }
import ./carrying
import ./dig
import ./grouping { Item }
import ./marks { tone }
import ./outline_rows { row_id }
import ./selection

const margin = 16.0

// A drawing that's smaller than this gets a wider margin, and isn't blown up to fill the pane.
const least_side = 480.0

pub view Figure(label: Str, caption: Str, width: F64, height: F64, children: view()) {
  live across = max(width + 2.0 * margin, least_side)
  live down = max(height + 2.0 * margin, least_side)

  <figure>
    <div class="canvas">
      <Zoomable label={label} fills wheel_zooms most={max(4.0, max(@across, @down) / 200.0)}>
        <svg
          viewBox="{(width - @across) / 2.0} {(height - @down) / 2.0} {@across} {@down}"
          role="img"
          aria-label={label}
        >
          children()
        </svg>
      </Zoomable>
    </div>
    <figcaption>{caption}</figcaption>
  </figure>
}

// A shape takes no keys, since the outline has a row for each one.
pub view Shape(item: Item, x: F64, y: F64, children: view(), ...g) {
  live glow: HtmlName = if item is :group(id) { carrying.glow(id) } else { "drop-nothing" }
  live is_phase = item is :group(id) and dig.grouping.groups.get(id)?.kind is some(:phase)

  <g
    class="shape {tone(dig.grouping, item)} {@glow}"
    class.picked={selection.items.has(item)}
    transform="translate({x} {y})"
    data-item={row_id(item)}
    role="presentation"
    on.click={
      if event.shift or event.ctrl or event.meta {
        selection.toggle(item)
      } else {
        selection.select(item)
      }
    }
    on.pointerdown={
      // A finger, or a drag that begins on a phase, is left to pan the drawing.
      if event.touch or @is_phase { return }
      event.stop_propagation()
      carrying.press(item, event)
    }
    ...
  >
    children()
  </g>
}
