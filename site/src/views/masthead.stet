// The bar along the top of the page.
import icons { Icon }
import widgets/menus
import widgets/tabs
import ../commands
import ../examples { Example, empty_contest }
import ../focus { Screen }
import ../store

pub view Masthead() {
  <header class="masthead">
    <span class="name"><Icon name={icons.split}/>"Where the Votes Went"</span>
    <tabs.Tabs
      id="screens"
      class="screens"
      aria-label="Screens"
      items={Screen.all}
      selected={focus.screen}
      on.select={focus.show(value)}
    >
      view label(screen) { {screen.label} }
    </tabs.Tabs>
    <div class="tools">
      <button
        class="ghost icon"
        aria-label="Undo"
        data-tip="Undo"
        disabled={not store.can_undo}
        on.click={store.undo()}
      >
        <Icon name={icons.undo_2}/>
      </button>
      <button
        class="ghost icon"
        aria-label="Redo"
        data-tip="Redo"
        disabled={not store.can_redo}
        on.click={store.redo()}
      >
        <Icon name={icons.redo_2}/>
      </button>
      <button
        class="ghost icon"
        aria-label="Help"
        data-tip="How the count works"
        on.click={commands.run(:help)}
      >
        <Icon name={icons.circle_question_mark}/>
      </button>
      <menus.Menu>
        view label() { "Contests" <Icon name={icons.chevron_down}/> }
        for example in Example.all {
          <menus.MenuItem on.click={await store.open(example.contest())}>
            {example.label}
          </menus.MenuItem>
        }
        <hr/>
        <menus.MenuItem on.click={start_empty()}>"New, empty contest"</menus.MenuItem>
      </menus.Menu>
    </div>
  </header>
}

action start_empty() {
  skip if running

  await store.open(empty_contest())

  // They may have declined to replace the contest.
  if store.contest == empty_contest() { focus.show(:ballots) }
}
