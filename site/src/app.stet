import ./store
import ./views/flow_chart { FlowChart }

view Page() {
  <main>
    <h1>{store.contest.title}</h1>
    if store.count is some(count) { <FlowChart count={count}/> }
  </main>
}
