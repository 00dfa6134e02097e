import extra/panes { Pane, Panes }
import widgets/dialog
import widgets/toasts
import widgets/tooltips
import ./carrying { Ghost }
import ./commands { Finder }
import ./dig
import ./drawings { Drawings }
import ./inspector { Inspector }
import ./naming { NameDialog }
import ./objection { ObjectionDialog }
import ./outline { Outline }
import ./top_bar { TopBar }

const columns = [
  Pane { label: "Outline", size: 370, least: 280 },
  Pane { label: "Drawings", least: 300 },
  Pane { label: "Details", size: 300, least: 260 },
]

view Page() {
  <div class="app" on.keydown={commands.press(event)}>
    <TopBar/>
    if dig.is_save_unreadable {
      <p class="alert warning" role="alert">
        "What was saved in this browser can't be read, so this is the sample."
      </p>
    }
    <main>
      <Panes panes={columns}>
        view pane(index) {
          if index == 0 { <Outline/> } else if index == 1 { <Drawings/> } else { <Inspector/> }
        }
      </Panes>
    </main>
    <Ghost/>
    <Finder/>
    <NameDialog/>
    <ObjectionDialog/>
    <dialog.ConfirmDialog/>
    <toasts.ToastList/>
    <tooltips.Tooltips/>
  </div>
}
