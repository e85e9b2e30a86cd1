import widgets/toasts
import ./store
import ./views/flow_chart { FlowChart }
import ./views/summary { Summary }

view Page() {
  <main>
    if store.count is some(count) {
      <Summary count={count}/>
      <FlowChart count={count}/>
    }
    <toasts.ToastList/>
  </main>
}
