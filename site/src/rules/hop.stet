// A hop is any jump from one place to another, whenever it's made.
import ./flight { Arc, Ending, Flight, follow }
import ./space { Time }
import ./street { Street }
import ./toss { Toss }

// A hop is sure if it's on offer for this many ticks in a row. Otherwise it's a fluke.
pub const sure_ticks = 9

pub type Start = wok | tray(Int)

pub data Hop { from: Start, to: Ending }

pub fn jump_from(start: Start, street: Street, toss: Toss, time: Time) -> Flight {
  match start {
    :wok => follow(street, Arc.from_wok(toss, time))
    :tray(index) => follow(street, Arc.from_tray(street, index, toss, time))
  }
}

// Whether the hop is on offer at `first`, and stays so for long enough to be sure.
pub fn Hop.lasts(self, street: Street, toss: Toss, first: Int) -> Bool {
  for time in first..first + sure_ticks {
    if jump_from(@from, street, toss, time).ending != @to { return false }
  }

  true
}
