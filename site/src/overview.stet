// What the inspector shows while nothing is selected: how far the work has got.
import ./dig
import ./marks { Mark }
import ./selection

const most_pairs_listed = 12

pub view Overview() {
  live grouped = dig.record.deposits.size - dig.loose.size
  live aside_count = dig.record.entries_aside().size
  live pairs = dig.phasing.unordered_pairs()

  <section>
    <h3>"The record"</h3>
    <dl class="tally">
      <div><dt>"Deposits"</dt><dd>"{dig.record.deposits.size}"</dd></div>
      <div><dt>"Observations"</dt><dd>"{dig.record.all_observations().size}"</dd></div>
      <div><dt>"Dates"</dt><dd>"{dig.record.all_dates().size}"</dd></div>
    </dl>
    <p class="aside-count">"{@aside_count.with_noun("entry", "entries")} set aside"</p>
    <progress
      aria-label="Deposits grouped"
      value={@grouped}
      max={max(dig.record.deposits.size, 1)}
    ></progress>
    <small class="muted">"{@grouped} of {dig.record.deposits.size} grouped"</small>
  </section>
  <section class="open-questions">
    <h3>"Still unordered"</h3>
    for (a, b) in @pairs[..min(@pairs.size, most_pairs_listed)] key (a, b) {
      <button class="plain line" on.click={selection.select_all([:group(a), :group(b)])}>
        <Mark item={:group(a)}/><Mark item={:group(b)}/>
        <span class="name">
          "{dig.grouping.name_of(:group(a))} and {dig.grouping.name_of(:group(b))}"
        </span>
      </button>
    }
    if @pairs.size > most_pairs_listed {
      <small class="muted">"and {@pairs.size - most_pairs_listed} more"</small>
    }
    if @pairs.is_empty() { <p class="muted">"No two groups are left unordered."</p> }
  </section>
}
