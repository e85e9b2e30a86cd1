// The keyboard's shortcuts, for someone who is presenting the count.
import widgets/shortcuts { Command }
import ./focus
import ./store

pub type Action = previous_round | next_round | replay | back_out | undo | redo | help

pub var shows_help = false

const round_commands: List<Command<Action>> = [
  Command { id: :previous_round, label: "Previous round", keys: "left" },
  Command { id: :next_round, label: "Next round", keys: "right" },
  Command { id: :replay, label: "Play or pause the rounds", keys: "p" },
]

const focus_commands: List<Command<Action>> = [
  Command { id: :back_out, label: "Back out of a bundle or a candidate", keys: "escape" },
]

const usual_commands: List<Command<Action>> = [
  Command { id: :undo, label: "Undo", keys: "mod+z" },
  Command { id: :redo, label: "Redo", keys: "mod+shift+z" },
  Command { id: :help, label: "Help", keys: "?" },
]

pub const all = round_commands + focus_commands + usual_commands

pub live available: List<Command<Action>> = if focus.screen != :count {
  usual_commands
} else if focus.trail is none and focus.centered is none {
  round_commands + usual_commands
} else {
  focus_commands + usual_commands
}

pub fn run(action: Action) {
  match action {
    :previous_round => focus.show_round(focus.round - 1)
    :next_round => focus.show_round(focus.round + 1)
    :replay => focus.toggle_replay()
    :back_out => if focus.trail is some(trail) {
      focus.back_to(trail.bundles.size - 1)
    } else {
      focus.center(none)
    }
    :undo => store.undo()
    :redo => store.redo()
    :help => @shows_help = true
  }
}

pub fn close_help() { @shows_help = false }
