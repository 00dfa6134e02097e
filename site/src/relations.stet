// How groups stand to each other, with the records that say so.
import ./chain { Chain }
import ./dig
import ./marks { ItemButton, Mark }
import ./phasing { peers }

pub view Relations(id: Int) {
  live parent = dig.grouping.parent_of(:group(id))
  live siblings = dig.phasing.latest_first(@parent)
  live later = @siblings.filter(other => dig.phasing.is_before(id, other))
  live earlier = @siblings.filter(other => dig.phasing.is_before(other, id))
  live unordered = dig.phasing.unordered_with(id)

  if not @later.is_empty() {
    <section class="before">
      <h3>"Comes before"</h3>
      for other in @later { <Relation other={other} earlier={id} later={other}/> }
    </section>
  }
  if not @unordered.is_empty() {
    <section class="unordered">
      <h3>"Unordered with"</h3>
      for other in @unordered { <ItemButton item={:group(other)}/> }
      <small class="muted">"No chain of observations or dates says which came first."</small>
    </section>
  }
  if not @earlier.is_empty() {
    <section class="after">
      <h3>"Comes after"</h3>
      for other in @earlier { <Relation other={other} earlier={other} later={id}/> }
    </section>
  }
  if @parent is some(phase) {
    <section><h3>"Otherwise follows its phase"</h3><ItemButton item={:group(phase)}/></section>
  }
}

view Relation(other: Int, earlier: Int, later: Int) {
  var is_open = false

  <button class="plain line" aria-expanded={@is_open} on.click={@is_open = not @is_open}>
    <Mark item={:group(other)}/>
    <span class="name">{dig.grouping.name_of(:group(other))}</span>
    <small class="why">
      if @is_open { "Hide" } else { "Why?" }
    </small>
  </button>
  if @is_open { <Reasons earlier={earlier} later={later}/> }
}

view Reasons(earlier: Int, later: Int) {
  <Chain
    record={dig.record}
    grouping={dig.grouping}
    steps={dig.phasing.why_before(earlier, later) else []}
    known={dig.record}
  />
}

pub view Comparison(a: Int, b: Int) {
  live pair = peers(dig.grouping, a, b)

  <section class="comparison">
    <h3>"Which came first?"</h3>
    (earlier, later) = if dig.phasing.is_before(b, a) { (b, a) } else { (a, b) }
    if dig.phasing.is_before(earlier, later) {
      <p>
        "{dig.grouping.name_of(:group(earlier))} comes before {dig.grouping.name_of(:group(later))}."
      </p>
      <Reasons earlier={earlier} later={later}/>
    } else if @pair.first == @pair.second {
      <p>"Neither, since one is part of the other."</p>
    } else {
      <p>"They're unordered. No chain of observations or dates joins them."</p>
    }
  </section>
}
