import icons { Icon }
import router
import ./commands
import ./dig
import ./one_line { on_one_line }
import ./site_menu { SiteMenu }

pub view TopBar() {
  <header>
    <Emblem/>
    <div class="titles">
      <h1>"Phasing a Bog Excavation"</h1>
      <SiteName/>
    </div>
    <button
      class="ghost icon"
      aria-label="Find"
      data-tip="Find a deposit or a group"
      on.click={commands.find()}
    >
      <Icon name={icons.search}/>
    </button>
    <button
      class="ghost icon"
      aria-label="Undo"
      data-tip="Undo"
      disabled={not dig.can_undo}
      on.click={dig.undo()}
    >
      <Icon name={icons.undo_2}/>
    </button>
    <button
      class="ghost icon"
      aria-label="Redo"
      data-tip="Redo"
      disabled={not dig.can_redo}
      on.click={dig.redo()}
    >
      <Icon name={icons.redo_2}/>
    </button>
    <SiteMenu/>
  </header>
}

// The name is only saved at Enter or when the focus leaves, so that Undo takes it back in one step.
view SiteName() {
  var unsaved: Text? = none
  live title = on_one_line(dig.record.title)

  task warn_of_loss {
    run while @unsaved is not none

    await router.ask_before_leaving("Leave without saving the site's name?")
  }

  <input
    aria-label="Name of the site"
    value={@unsaved else @title}
    on.input={@unsaved = if value == @title { none } else { value }}
    on.change={
      retitle(value)
      @unsaved = none
    }
  />
}

fn retitle(title: Str) {
  var record = copy dig.record
  record.title = title
  dig.amend(record)
}

// A trackway in section: three logs between layers of peat.
view Emblem() {
  <svg class="emblem" viewBox="0 0 36 30" aria-hidden="true">
    <path d="M2 6q8-5 16 0t16 0" stroke="#9db86f"/>
    for x in [7, 18, 29] { <circle cx={x} cy="16" r="4" stroke="#e3a764"/> }
    <path d="M2 26h12M19 26h15" stroke="#a08c74"/>
  </svg>
}
