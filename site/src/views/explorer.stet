// The screen that explains a count.
import ../focus
import ../rules/count { Count }
import ./decision_log { DecisionLog }
import ./flow_chart { FlowChart }
import ./hub_chart { HubChart }
import ./pile_panel { PilePanel }
import ./round_panel { RoundPanel }
import ./rounds_table { RoundsTable }
import ./summary { Summary }
import ./toolbar { CenterBar, TrailBar }
import ./trail_panel { TrailPanel }

pub view Explorer(count: Count) {
  <Summary count={count}/>
  <section class="sheet stage" aria-label="Explorer">
    <div id="toolbar" class="toolbar" tabindex="-1">
      if focus.trail is some(trail) {
        <TrailBar trail={trail}/>
      } else {
        <CenterBar count={count}/>
      }
    </div>
    if focus.trail is some(trail) {
      <div class="drawing" key={trail.bundles}>
        <p class="hint">
          "Only these ballots are drawn. Pick a ribbon to follow just that part of them."
        </p>
        <FlowChart count={count} stacks={trail.stacks} is_following={true}/>
      </div>
      <aside class="panel" key={trail.bundles}><TrailPanel count={count} trail={trail}/></aside>
    } else if focus.centered is some(pile) {
      <div class="drawing" key={pile}>
        <p class="hint">
          "Pick a ribbon to follow its ballots, or a name to center that candidate."
        </p>
        <HubChart count={count} pile={pile}/>
      </div>
      <aside class="panel"><PilePanel count={count} pile={pile}/></aside>
    } else {
      <div class="drawing">
        <p class="hint">
          "Pick a ribbon to follow its ballots, or a name to center that candidate. Ballots have the color of whoever passed them on."
        </p>
        <FlowChart count={count} stacks={count.stacks} is_following={false}/>
      </div>
      <aside class="panel"><RoundPanel count={count} number={focus.round}/></aside>
    }
  </section>
  <DecisionLog/>
  if focus.trail is some(trail) {
    <RoundsTable count={count} stacks={trail.stacks} title="The followed ballots, round by round"/>
  } else {
    <RoundsTable count={count} stacks={count.stacks} title="All valid ballots, round by round"/>
  }
}
