// A hop is any jump from one place to another, whenever it's made.
import ./flight { Arc, Ending, Flight, follow }
import ./space { Time, last_tick }
import ./street { Street }
import ./toss { Toss }
import ./traffic { cycle }

// A hop is sure if it's on offer for this many ticks in a row. Otherwise it's a fluke.
pub const sure_ticks = 9

pub type Start = wok | tray(Int)

pub data Hop { from: Start, to: Ending }

pub fn jump_from(start: Start, street: Street, toss: Toss, time: Time) -> Flight {
  match start {
    :wok => follow(street, Arc.from_wok(toss, time))
    :tray(index) => follow(street, Arc.from_tray(street, index, toss, time))
  }
}

// Whether the hop is on offer at `first`, and stays so for long enough to be sure.
pub fn Hop.lasts(self, street: Street, toss: Toss, first: Int) -> Bool {
  claim result == is_offered_from(first, self, street, toss)

  for time in first..first + sure_ticks {
    if jump_from(@from, street, toss, time).ending != @to { return false }
  }

  true
}

// What it means for a hop to be sure. A run that begins late in the round goes on into the next.
// The nine is written out again, so that the code can't move it.
pub spec fn is_sure(hop: Hop, street: Street, toss: Toss) -> Bool {
  is_sure_before(cycle, hop, street, toss)
}

pub spec fn is_sure_before(end: Int, hop: Hop, street: Street, toss: Toss) -> Bool {
  (if hop.from is :tray(index) { 0 <= index < street.trays.size })
    and hop.to is :caught(_) | :served
    and any first in 0..end { is_offered_from(first, hop, street, toss) }
}

pub spec fn is_offered_from(first: Int, hop: Hop, street: Street, toss: Toss) -> Bool {
  opaque
  every time in first..first + 9 {
    0 <= time <= last_tick and jump_from(hop.from, street, toss, time).ending == hop.to
  }
}
