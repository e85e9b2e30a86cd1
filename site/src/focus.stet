// What the person is looking at. None of it is saved, and none of it changes the count.
import ./store

// The time that a replay spends on each round.
const round_time = 2500ms

// With none, the page shows the last round, whichever that is.
var chosen_round: Size? = none

pub live last_round: Size = store.count?.last_round() else 0
pub live round: Size = min(@chosen_round else @last_round, @last_round)
pub live is_replaying = replay.running

pub fn show_round(round: Int) {
  replay.stop()
  @chosen_round = if round >= @last_round { none } else { max(round, 0) }
}

pub action replay() {
  restart if running

  if @round == @last_round { @chosen_round = 0 }
  while @round < @last_round {
    await sleep(round_time)
    @chosen_round = @round + 1
  }

  @chosen_round = none
}

pub fn toggle_replay() {
  if @is_replaying { replay.stop() } else { replay() }
}
