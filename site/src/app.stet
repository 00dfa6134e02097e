import extra/panes { Pane, Panes }
import ./dig
import ./inspector { Inspector }
import ./outline { Outline }

const columns = [
  Pane { label: "Outline", size: 380, least: 280 },
  Pane { label: "Drawings", least: 300 },
  Pane { label: "Details", size: 310, least: 260 },
]

view Page() {
  <div class="app">
    <header><h1>"Phasing a Bog Excavation"</h1> <p>{dig.record.title}</p></header>
    <main>
      <Panes panes={columns}>
        view pane(index) {
          if index == 0 { <Outline/> } else if index == 2 { <Inspector/> }
        }
      </Panes>
    </main>
  </div>
}
