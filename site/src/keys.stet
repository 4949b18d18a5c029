import widgets/shortcuts { Command }
import ./play
import ./sound

pub type Wish =
  | go
  | higher
  | lower
  | further
  | nearer
  | ask_cook
  | give_up
  | look
  | streets
  | mute
  | help

pub const all_commands: List<Command<Wish>> = [
  Command { id: Wish.go, label: "Toss or jump", keys: "space" },
  Command { id: Wish.higher, label: "Aim higher", keys: "up" },
  Command { id: Wish.lower, label: "Aim lower", keys: "down" },
  Command { id: Wish.further, label: "Aim further", keys: "right" },
  Command { id: Wish.nearer, label: "Aim nearer", keys: "left" },
  Command { id: Wish.ask_cook, label: "Ask the cook", keys: "c" },
  Command { id: Wish.give_up, label: "Back to the wok", keys: "r" },
  Command { id: Wish.look, label: "See the whole street", keys: "z" },
  Command { id: Wish.streets, label: "Choose a street", keys: "s" },
  Command { id: Wish.mute, label: "Mute", keys: "m" },
  Command { id: Wish.help, label: "How to play", keys: "?" },
]

// Once supper is served, a new press of Space is left to the card's button. One that's still down
// from the last jump isn't.
pub fn commands_for(event: KeyEvent) -> List<Command<Wish>> {
  all_commands.filter(command => command.id != :go or not play.is_served or event.repeat)
}

pub fn run(wish: Wish, event: KeyEvent) {
  match wish {
    :higher => play.nudge(0, 1)
    :lower => play.nudge(0, -1)
    :further => play.nudge(1, 0)
    :nearer => play.nudge(-1, 0)

    // Only aiming repeats. Otherwise a key that was still down would jump again on landing.
    _ if event.repeat => return
    :go => play.go()
    :ask_cook => play.ask_cook()
    :give_up => play.give_up()
    :look => play.toggle_view()
    :streets => play.open(:streets)
    :mute => sound.toggle()
    :help => play.open(:help)
  }
}
