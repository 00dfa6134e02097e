// Tells a newcomer what to do, and in the sample, offers a mistake that's worth making.
import ./dig
import ./drops { Target, forecast }
import ./grouping { Item }

const stray_plank = Item.deposit(305)

pub view Welcome() {
  live walkway = dig.grouping.named("Oak walkway")
  live is_tempting = dig.loose.has(305)
    and dig.record.description_of(305) == "Oak plank, askew"
    and forecast(dig.phasing, [stray_plank], Target { group: @walkway }).outlook == :circle

  <section class="welcome">
    <h2>"What happened here, and in what order?"</h2>
    if dig.record.deposits.is_empty() {
      <p>
        "Begin with the record. Type it in under Deposits, Observations and Dates, or import it from the Site menu."
      </p>
    } else {
      <p>
        "Drag deposits into structures, and structures into phases. Their order and dates follow from the record. Select anything to see why."
      </p>
    }
  </section>
  if @is_tempting {
    <section class="temptation">
      <h3>"Try a mistake"</h3>
      <p>"Oak plank 305 looks like part of the Oak walkway. Could it be?"</p>
      <button class="primary" on.click={dig.regroup(:move([stray_plank], @walkway))}>
        "Put it in the walkway"
      </button>
    </section>
  }
}
