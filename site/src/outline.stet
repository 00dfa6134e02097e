// The outline of phases, structures and deposits, and under it a tray of the loose deposits.
import icons { Icon }
import text_search
import extra/panes { Pane, Panes }
import extra/tree_view
import extra/viewers/trees
import ./carrying
import ./dig
import ./naming
import ./grouping { Item, Kind }
import ./marks { Mark, NumberPill }
import ./outline_rows { deposit_rows, group_rows, item_of, row_id }
import ./selection

const halves = [Pane { label: "Groups", least: 120 }, Pane { label: "Tray", size: 232, least: 120 }]

pub view Outline() {
  <Panes panes={halves} is_stacked>
    view pane(index) {
      if index == 0 { <Groups/> } else { <Tray/> }
    }
  </Panes>
}

view Groups() {
  live rows = group_rows(dig.phasing)

  <section class="groups">
    <header>
      <h2 class="caption">"Outline, latest first"</h2>
      for kind in Kind.all {
        <button
          class="ghost small"
          aria-label="Add a {kind.name}"
          on.click={naming.ask(:new(kind, [], none))}
        >
          <Icon name={icons.plus}/>{kind.name}
        </button>
      }
    </header>
    if @rows.is_empty() {
      <p class="muted">
        "There are no groups yet. Add a structure or a phase, and drag deposits into it."
      </p>
    } else {
      <ItemTree rows={@rows} label="Phases and structures"/>
    }
  </section>
}

view Tray() {
  var search = ""
  live rows = deposit_rows(dig.record, dig.loose)
    .filter(row => text_search.contains(row.label, @search.trim()))

  <section class="tray {carrying.glow(none)}">
    <header>
      <h2 class="caption">"{dig.loose.size.with_noun("loose deposit", "loose deposits")}"</h2>
      <input
        type="search"
        aria-label="Filter loose deposits"
        placeholder="Filter"
        value={edit @search}
      />
    </header>
    if not @rows.is_empty() {
      <ItemTree rows={@rows} label="Loose deposits"/>
    } else if dig.loose.is_empty() {
      <p class="muted">"Deposits that aren't in any group wait here."</p>
    } else {
      <p class="muted">"No loose deposit matches that."</p>
    }
  </section>
}

type Picking = alone | also | through

view ItemTree(rows: [trees.Item], label: Str) {
  // The tree doesn't say which keys were held, so that's noted as a row is pressed.
  var picking = Picking.alone
  live content = trees.from_items(rows)
  live selected = selection.items.last().map(item => row_id(item))
  live tree =
    tree_view.tree(@content, selected: @selected, selects_branches: true, on.select: pick(value))

  fn pick(id: Str) {
    match replace(edit @picking, :alone) {
      :alone => selection.select(item_of(id))
      :also => selection.toggle(item_of(id))
      :through => selection.select_all(rows_through(item_of(id)))
    }
  }

  // The showing rows from the first that's selected to this one.
  fn rows_through(last: Item) -> List<Item> {
    showing = @tree.shown.rows.map(position => item_of(@tree.row(position).id))
    from = showing.find(selection.items.first() else last) else return [last]
    to = showing.find(last) else return [last]
    if from <= to { showing[from..to + 1] } else { showing[to..from + 1].reversed() }
  }

  <tree_view.Rows
    tree={@tree}
    label={label}
    class="tree"
    on.touchmove={if carrying.is_carrying { event.prevent_default() }}
  >
    view row(it) {
      item = item_of(it.id)
      is_picked = selection.items.has(item)
      glow: HtmlName = if item is :group(id) { carrying.glow(id) } else { "drop-nothing" }
      <tree_view.TreeRow
        tree={@tree}
        row={it}
        class="item {glow}"
        class.picked={is_picked}
        data-item={it.id}
        on.pointerdown={
          carrying.press(item, event)
          @picking = if event.shift {
            :through
          } else if event.ctrl or event.meta {
            :also
          } else {
            :alone
          }
        }
      >
        view buttons() {
          <input
            type="checkbox"
            aria-label="Tick {it.label}"
            checked={is_picked}
            on.change={selection.toggle(item)}
          />
        }
        <RowText item={item}/>
      </tree_view.TreeRow>
    }
  </tree_view.Rows>
}

view RowText(item: Item) {
  <span class="text">
    // The pill has its phase's color, so it takes the mark's place and leaves the name its room.
    if item is :group(id) and dig.phase_numbers.has(id) {
      <NumberPill id={id}/>
    } else {
      <Mark item={item}/>
    }
    match item {
      :deposit(number) => {
        <b class="number">"{number}"</b>
        <span class="name">{dig.record.description_of(number)}</span>
        if dig.record.dates_of(number).first() is some(date) {
          <span class="badge">
            if date.is_reused { "reused, {date.years()}" } else { {date.years()} }
          </span>
        }
      }
      :group(id) => {
        group = dig.grouping.groups.get(id) else return
        <span class="name {group.kind.name}">{group.name}</span>
        if not dig.phasing.unordered_with(id).is_empty() {
          <span class="badge warning">"unordered"</span>
        }
        <span class="span">{dig.spans.of(item).text()}</span>
      }
    }
  </span>
}
