// The screen that explains a count.
import ../focus
import ../rules/count { Count }
import ./flow_chart { FlowChart }
import ./round_panel { RoundPanel }
import ./summary { Summary }

pub view Explorer(count: Count) {
  <Summary count={count}/>
  <section class="sheet stage">
    <div class="drawing"><FlowChart count={count}/></div>
    <aside class="panel"><RoundPanel count={count} number={focus.round}/></aside>
  </section>
}
