import ../focus
import ../rules/bundles { Bundle }
import ../store
import ../story/words { bundle_name }
import ./colors { bundle_color }

// The paths that draw one bundle, which together are a button that follows it.
pub view BundleShape(bundle: Bundle, children: view(), ...g) {
  <g
    class="strand color-{bundle_color(bundle)}"
    role="button"
    tabindex="0"
    aria-label={bundle_name(store.contest, bundle)}
    on.click={focus.narrow(bundle.route)}
    on.keydown.enter={focus.narrow(bundle.route)}
    on.keydown.space.prevent={focus.narrow(bundle.route)}
    ...
  >
    children()
  </g>
}
