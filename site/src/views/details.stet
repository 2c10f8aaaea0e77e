// The tabs below the strip.
import widgets/tabs
import ../editor/editor { Editor }
import ../rules/plan { Plan }
import ./compare { Compare }
import ./parties { Parties }
import ./timeline { Timeline }

table Detail | label: Str {
  parties    | "Charges and documents"
  timeline   | "Timeline"
  compare    | "Compare terms"
  rules      | "Desk rules"
}

pub view Details(plan: Plan) {
  var open = Detail.parties

  <section class="sheet details">
    <tabs.Tabs
      id="details"
      aria-label="Details"
      items={Detail.all}
      selected={@open}
      on.select={@open = value}
    >
      view label(detail) { {detail.label} }
    </tabs.Tabs>
    <tabs.Panel id="details">
      match @open {
        :parties => <Parties plan={plan}/>
        :timeline => <Timeline plan={plan}/>
        :compare => <Compare plan={plan}/>
        :rules => <Editor/>
      }
    </tabs.Panel>
  </section>
}
