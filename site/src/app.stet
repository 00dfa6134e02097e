import extra/panes { Pane, Panes }
import widgets/dialog
import widgets/toasts
import widgets/tooltips
import ./carrying { Ghost }
import ./commands { Finder }
import ./dig
import ./drawings { Drawings }
import ./importing
import ./inspector { Inspector }
import ./naming { NameDialog }
import ./objection { ObjectionDialog }
import ./outline { Outline }
import ./phasing { Phasing }
import ./record { Record }
import ./registers
import ./session { Session }
import ./spreadsheets
import ./standings { ReasonQuestion }
import ./top_bar { TopBar }
import ./unread_saves
import ./unread_warning { UnreadWarnings }

// Grouping never alters a recorded observation. Only the three tables, the question that they ask
// and the top bar can propose another record, and only Undo, Redo and what's saved can bring one
// back. So no drag, menu or remedy button can, nor any that's added later.
claim never uses Session.propose except [
  registers.Deposits,
  registers.Observations,
  registers.Dates,
  ReasonQuestion,
  TopBar,
]

claim never uses standings.ask except [registers.Observations, registers.Dates]

// An entry is only set aside by saving a reason for it or taking an import's offer, and only
// reinstated from its table.
claim never uses Session.set_aside except [objection.RetryQuestion]
claim never uses Session.sift except [objection.ImportOffer]
claim never uses Record.set_aside except [ReasonQuestion, Session.set_aside, Session.sift]
claim never uses Record.reinstate except [standings.StandingCell, Phasing.would_fit]
claim never uses standings.StandingCell except [registers.Observations, registers.Dates]
claim never uses Session.new except [TopBar, commands.press, dig.saved_session]

// No part of the page replaces the site unless the person has said yes.
claim before dig.open(_) { dialog.confirm returned true }

// Nor does any erase a save that can't be read, or write to storage except through the slot, which
// sets such a save aside first.
claim before unread_saves.erase(_) { dialog.confirm returned true }
claim never uses Storage.set except [dig.save, unread_saves.erase]

claim never uses dig.retry_failed_save except [
  unread_warning.discard,
  unread_warning.follow_discard,
]

// A deposit is only removed after a yes, and by the way that checks that it hasn't changed since.
claim before Record.remove_if_unchanged(_, _, _) { dialog.confirm returned true }
claim never uses Record.remove_deposit except [Record.remove_if_unchanged]

// Lists only come in by the way that asks before a recorded deposit is described differently.
claim never uses spreadsheets.imported except [importing.attempt]

const columns = [
  Pane { label: "Outline", size: 370, least: 280 },
  Pane { label: "Drawings", least: 300 },
  Pane { label: "Details", size: 300, least: 260 },
]

const rows = [Pane { label: "Views", least: 160 }, Pane { label: "Details", size: 210, least: 90 }]

const narrow = "(max-width: 899px)"

var is_narrow = Window.matches_media(narrow)

task follow_width {
  loop {
    await Window.wait_for(["resize"])
    @is_narrow = Window.matches_media(narrow)
  }
}

view Page() {
  <div class="app" on.keydown={commands.press(event)}>
    <TopBar/>
    <UnreadWarnings/>
    <main>
      if @is_narrow { <Stacked/> } else { <Columns/> }
    </main>
    <Ghost/>
    <Finder/>
    <NameDialog/>
    <ReasonQuestion/>
    <ObjectionDialog/>
    <dialog.ConfirmDialog/>
    <toasts.ToastList/>
    <tooltips.Tooltips/>
  </div>
}

view Columns() {
  <Panes panes={columns}>
    view pane(index) {
      match index {
        0 => <Outline/>
        1 => <Drawings has_outline={false}/>
        else => <Inspector/>
      }
    }
  </Panes>
}

view Stacked() {
  <Panes panes={rows} is_stacked>
    view pane(index) {
      if index == 0 { <Drawings has_outline/> } else { <Inspector/> }
    }
  </Panes>
}
