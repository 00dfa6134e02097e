// The middle pane, with a tab for each way of looking at the excavation.
import widgets/tabs
import ./dig
import ./matrix { Matrix }
import ./registers { Dates, Deposits, Observations }
import ./sequence { Sequence }
import ./timeline { Timeline }

pub table Sheet | label: Str {
  sequence | "Sequence"
  timeline | "Timeline"
  matrix | "Matrix"
  deposits | "Deposits"
  observations | "Observations"
  dates | "Dates"
}

var showing = Sheet.sequence

pub view Drawings() {
  <section class="drawings">
    <tabs.Tabs id="sheets" class="tabs" aria-label="Views" items={Sheet.all} selected={@showing} on.select={@showing = value}>
      view label(sheet) { {sheet.label} }
    </tabs.Tabs>
    <tabs.Panel id="sheets" class="panel">
      match @showing {
        :sequence if dig.grouping.groups.is_empty() => <p class="empty">"Structures and phases are drawn here once you've made some."</p>
        :sequence => <Sequence/>
        :timeline => <Timeline/>
        :matrix if dig.record.deposits.is_empty() => <p class="empty">"Deposits are drawn here once they're in the record."</p>
        :matrix => <Matrix/>
        :deposits => <Deposits/>
        :observations => <Observations/>
        :dates => <Dates/>
      }
    </tabs.Panel>
  </section>
}
