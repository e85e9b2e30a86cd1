import widgets/toasts
import widgets/tooltips
import ./store
import ./views/explorer { Explorer }
import ./views/masthead { Masthead }

view Page() {
  <div class="page">
    <Masthead/>
    <main>
      if store.is_unreadable {
        <p class="alert warning" role="alert">
          "The contest that was saved in this browser couldn't be read, so this is an example."
        </p>
      }
      if store.count is some(count) { <Explorer count={count}/> }
    </main>
    <toasts.ToastList/>
    <tooltips.Tooltips/>
  </div>
}
