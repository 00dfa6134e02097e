// The middle pane, with a tab for each way of looking at the excavation.
import widgets/tabs
import ./dig
import ./matrix { Matrix }
import ./outline { Outline }
import ./registers { Dates, Deposits, Observations }
import ./sequence { Sequence }
import ./timeline { Timeline }

pub table Sheet | label: Str {
  outline       | "Outline"
  sequence      | "Sequence"
  timeline      | "Timeline"
  matrix        | "Matrix"
  deposits      | "Deposits"
  observations  | "Observations"
  dates         | "Dates"
}

// On a narrow screen, the outline is one more tab.
pub view Drawings(has_outline: Bool) {
  var showing = Sheet.sequence

  <section class="drawings">
    <tabs.Tabs
      id="sheets"
      class="tabs"
      aria-label="Views"
      items={Sheet.all.filter(sheet => has_outline or sheet != :outline)}
      selected={@showing}
      on.select={@showing = value}
    >
      view label(sheet) { {sheet.label} }
    </tabs.Tabs>
    <tabs.Panel id="sheets" class="panel">
      match @showing {
        :outline => <Outline/>
        :sequence if dig.grouping.groups.is_empty() => <p class="empty">
          "Structures and phases are drawn here once you've made some."
        </p>
        :sequence => <Sequence/>
        :timeline => <Timeline/>
        :matrix if dig.record.deposits.is_empty() => <p class="empty">
          "Deposits are drawn here once they're in the record."
        </p>
        :matrix => <Matrix/>
        :deposits => <Deposits/>
        :observations => <Observations/>
        :dates => <Dates/>
      }
    </tabs.Panel>
  </section>
}
