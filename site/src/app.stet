import widgets/toasts
import ./store
import ./views/explorer { Explorer }

view Page() {
  <main>
    if store.count is some(count) {
      <Explorer count={count}/>
    }
    <toasts.ToastList/>
  </main>
}
