// Draws a contradiction as the circle that it is. Time runs clockwise.
import ./citing
import ./evidence { Link, Step }
import ./grouping { Grouping }
import ./marks { tone }
import ./record { Record }

const radius = 78.0
const most_labeled = 10

// A deposit on the circle, and the record that leads on from it. Where there's none, the next
// deposit is in the same group.
data Stop { deposit: Int, onward: Link? }

fn stops_of(circle: [Step]) -> List<Stop> {
  var stops = List<Stop>()
  for i, step in circle {
    stops.push(Stop { deposit: step.link.earlier(), onward: step.link })
    if step.link.later() != circle[(i + 1) % circle.size].link.earlier() {
      stops.push(Stop { deposit: step.link.later(), onward: none })
    }
  }

  stops
}

fn citation(link: Link, known: Record) -> Text {
  citing.entries_of(link).map(entry => citing.label(entry, known)).join(", ")
}

// Moves something out from the middle at an angle, and leaves it upright.
fn placed(degrees: F64, distance: F64) -> Text {
  "rotate({degrees}) translate(0 {-distance}) rotate({-degrees})"
}

pub view Ring(grouping: Grouping, circle: [Step], known: Record) {
  live stops = stops_of(circle)
  live gap = 360.0 / F64(@stops.size)
  live has_labels = @stops.size <= most_labeled

  <svg
    class="ring"
    viewBox="-125 -115 250 230"
    role="img"
    aria-label="The records, joined in a circle"
  >
    <circle class="track" r={radius}/>
    for i, stop in @stops key i {
      halfway = (F64(i) + 0.5) * @gap
      if stop.onward is some(link) {
        <path
          class="arrow"
          d="M-5 -6L6 0L-5 6z"
          transform="rotate({halfway}) translate(0 {-radius})"
        />
        if @has_labels {
          <text class="cite" transform={placed(halfway, radius + 25.0)}>
            {citation(link, known)}
          </text>
        }
      } else {
        <circle
          class="bond {tone(grouping, :deposit(stop.deposit))}"
          r={radius}
          pathLength="360"
          stroke-dasharray="{@gap} 360"
          transform="rotate({F64(i) * @gap - 90.0})"
        />
      }
    }
    for i, stop in @stops key i {
      <g
        class="stop {tone(grouping, :deposit(stop.deposit))}"
        transform={placed(F64(i) * @gap, radius)}
      >
        <circle r={if @has_labels { 17 } else { 4 }}/>
        if @has_labels { <text>"{stop.deposit}"</text> }
      </g>
    }
    <text class="middle" y="-8">"Arrows lead later."</text>
    <text class="middle" y="8">"Bands are groups."</text>
  </svg>
}
