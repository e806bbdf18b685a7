// What goes under the controls: the sums, and a choice of the turns so far or some advice.
import widgets/tabs
import ./assistance { Assistance }
import ./history { History }
import ./sums { Sums }

table Topic  | label: Str {
  history    | "Turns"
  assistance | "Directory assistance"
}

pub view Notes() {
  var topic = Topic.history

  <Sums/>
  <tabs.Tabs
    id="notes"
    aria-label="Notes"
    items={Topic.all}
    selected={@topic}
    on.select={@topic = value}
  >
    view label(item) { {item.label} }
  </tabs.Tabs>
  <tabs.Panel id="notes" class="panel">
    match @topic {
      :history => <History/>
      :assistance => <Assistance/>
    }
  </tabs.Panel>
}
