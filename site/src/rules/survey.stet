// Where one toss can lead in one street. A rider may wait as long as they like, and the traffic
// repeats, so trying every tick of one cycle finds every jump that there is.
import ./flight { Arc, Ending, follow }
import ./street { Street }
import ./toss { Toss }
import ./traffic { cycle }

// Stepping through the cycle by this much visits each tick once, and spreads the early tries
// evenly. So every jump that a person could make is found long before the survey is complete.
const stride = 593
expect Int(stride).gcd(cycle) == 1

data Link { from: Int, to: Ending }

pub type Survey {
  pub readonly toss: Toss,
  ticks_tried: Int = 0,
  links: List<Link> = [],

  // The fewest jumps to the plate, from each tray that has a way there.
  jumps_left: Map<Int, Int> = Map(),
}

pub fn Survey.new(toss: Toss) -> Survey { Survey { toss } }

// Tries some more of the cycle. It's done in pieces, so that no one frame has to wait for it all.
pub fn Survey.extend(edit self, street: Street, ticks: Int) {
  if @is_complete() { return }

  end = min(@ticks_tried + ticks, cycle)
  for step in @ticks_tried..end {
    time = step * stride % cycle
    for from in 0..street.trays.size {
      link = Link { from, to: follow(street, Arc.from_tray(street, from, @toss, time)).ending }
      if not @links.has(link) { @links.push(link) }
    }
  }

  @ticks_tried = end
  @count_jumps(street.trays.size)
}

// Until the survey is complete, no tray is called a dead end.
pub fn Survey.is_dead_end(self, tray: Int) -> Bool { @is_complete() and not @jumps_left.has(tray) }

// The shortest way may need a fluke of timing, so a tray that's as many jumps from the plate counts
// as well, if it's further across.
pub fn Survey.leads_onward(self, street: Street, tray: Int, ending: Ending) -> Bool {
  jumps = @jumps_left.get(tray) else return false
  jumps_then = @jumps_after(ending) else return false
  is_further =
    ending is :caught(next) and street.trays[next].midway().x > street.trays[tray].midway().x
  jumps_then < jumps or (jumps_then == jumps and is_further)
}

fn Survey.is_complete(self) -> Bool { @ticks_tried == cycle }

fn Survey.jumps_after(self, ending: Ending) -> Int? {
  match ending {
    :served => 0
    :caught(tray) => @jumps_left.get(tray)
    :bumped | :fell => none
  }
}

// Works back from the plate, a jump at a time.
fn Survey.count_jumps(edit self, trays: Int) {
  @jumps_left = Map()
  for jumps in 0..trays {
    for link in @links {
      if not @jumps_left.has(link.from) and @jumps_after(link.to) == jumps {
        @jumps_left[link.from] = jumps + 1
      }
    }
  }
}

// Someone who only takes jumps that lead onward never comes back to a tray that they've left.
pub proof fn never_leads_round(survey: Survey, street: Street, route: [Int], hops: Int) {
  require 1 <= hops < route.size and every tray in route { 0 <= tray < street.trays.size }
  require every hop in 0..hops {
    survey.leads_onward(street, route[hop], :caught(route[hop + 1]))
  }

  claim survey.leads_onward(street, route[0], :caught(route[hops]))
  claim route[hops] != route[0]

  if hops > 1 { never_leads_round(survey, street, route, hops - 1) }
}
