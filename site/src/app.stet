import widgets/toasts
import widgets/tooltips
import ./store
import ./views/explorer { Explorer }

view Page() {
  <main>
    if store.count is some(count) {
      <Explorer count={count}/>
    }
    <toasts.ToastList/>
    <tooltips.Tooltips/>
  </main>
}
