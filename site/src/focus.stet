// What the person is looking at. None of it is saved, and none of it changes the count.
import ./rules/ballots { Pile }
import ./rules/bundles { Route }
import ./rules/trail { Trail }
import ./store

// The time that a replay spends on each round.
const round_time = 2500ms

pub table Screen | label: Str {
  count          | "The count"
  ballots        | "Enter ballots"
}

pub var screen = Screen.count

// With none, the page shows the last round, whichever that is.
var chosen_round: Size? = none
var chosen_pile: Pile? = none
var routes = List<Route>()

// A candidate can be removed while they're in the center.
pub live centered: Pile? = match @chosen_pile {
  some(:candidate(id)) if not store.contest.has(id) => none
  else => @chosen_pile
}

pub live trail = if store.count is some(count) { Trail.of(count, @routes) } else { none }
pub live last_round: Size = store.count?.last_round() else 0
pub live round: Size = min(@chosen_round else @last_round, @last_round)
pub live is_replaying = replay.running

// In a different count, the same round or bundle would mean different ballots.
task start_over {
  restart on store.count

  replay.stop()
  (@chosen_round, @chosen_pile, @routes) = (none, none, [])
}

pub fn show(screen: Screen) {
  replay.stop()
  @screen = screen
}

pub fn show_round(round: Int) {
  replay.stop()
  @chosen_round = if round >= @last_round { none } else { max(round, 0) }
}

pub action replay() {
  restart if running

  if @round == @last_round { @chosen_round = 0 }
  while @round < @last_round {
    await sleep(round_time)
    @chosen_round = @round + 1
  }

  @chosen_round = none
}

pub fn toggle_replay() {
  if @is_replaying { replay.stop() } else { replay() }
}

// With none, it goes back to the whole count.
pub fn center(pile: Pile?) {
  @chosen_pile = pile
  @routes.clear()
  turn_to_drawing()
}

// Follows a bundle of the full count.
pub fn follow(route: Route) {
  @routes = [route]
  turn_to_drawing()
}

// Follows a bundle among the ballots that are in view.
pub fn narrow(route: Route) {
  @routes.push_unique(route)
  turn_to_drawing()
}

// Keeps only the first bundles of the trail.
pub fn back_to(depth: Size) {
  @routes.truncate(depth)
  turn_to_drawing()
}

// The control that was used may have gone, and on a phone the drawing may be off the screen.
fn turn_to_drawing() {
  replay.stop()
  Window.focus("toolbar")
}
