// Which street to open on, and which to go to once one has been served.
import ./menu { Evening, Order }
import ./night/brief { Number, night_orders }
import ./progress { Progress }

fn is_waiting(progress: Progress, order: Order) -> Bool { progress.best(order) is none }

// The evening's streets come before the night's.
pub fn first_waiting(progress: Progress) -> Order? {
  claim match result {
    some(:evening(evening)) => is_waiting(progress, :evening(evening)) and every other: Evening {
      Int(other) >= Int(evening) or not is_waiting(progress, :evening(other))
    }
    some(:night(number)) => is_waiting(progress, :night(number))
      and has_served_the_evening(progress)
      and every other: Number { other >= number or not is_waiting(progress, :night(other)) }
    none => every other: Order { not is_waiting(progress, other) }
  }

  evening = Evening.all.first_where(evening => is_waiting(progress, :evening(evening)))
  if evening is some(found) { :evening(found) } else { waiting_night_after(progress, 0) }
}

// Where to go once `order` has been served.
pub fn after(progress: Progress, order: Order) -> Order? {
  // The game ends just when everyone has eaten, in whatever order that was.
  claim (result is none) == (every other: Order { progress.best(other) is not none })

  // The evening leads into the night just when all of it has been served.
  claim if order is :evening(_) and result is some(next) {
    (next is :night(_)) == has_served_the_evening(progress)
  }

  // Going from the evening to the night, or back, is to the first that's waiting there.
  claim if result is some(next) and (next is :night(_)) != (order is :night(_)) {
    result == first_waiting(progress)
  }

  // Nobody is sent to a night order that's served, or from one to any street that is.
  claim if result is some(next) and (order is :night(_) or next is :night(_)) {
    is_waiting(progress, next)
  }

  // From a night order, none that's waiting is skipped, going up and round from 100 to 1.
  claim if order is :night(number) {
    every other: Number {
      not is_waiting(progress, :night(other))
        or (result is some(:night(next)) and steps_up(number, next) <= steps_up(number, other))
    }
  }

  waiting = try first_waiting(progress)
  match order {
    :night(number) =>
      waiting_night_after(progress, number) else waiting_night_after(progress, 0) else waiting
    :evening(evening) if waiting is :evening(_) and evening.next() is some(next) => :evening(next)
    :evening(_) => waiting
  }
}

fn waiting_night_after(progress: Progress, number: Size) -> Order? {
  for later in number + 1..=night_orders {
    if is_waiting(progress, :night(later)) { return :night(later) }
  }

  none
}

spec fn has_served_the_evening(progress: Progress) -> Bool {
  every evening: Evening { not is_waiting(progress, :evening(evening)) }
}

spec fn steps_up(from: Int, to: Int) -> Int {
  if to > from { to - from } else { to + 100 - from }
}
