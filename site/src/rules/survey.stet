// Where one toss can lead in one street, by sure hops. A player may wait as long as they like, and
// the traffic repeats, so one cycle has every hop that there is.
import ./flight { Ending }
import ./hop { Hop, Start, jump_from, sure_ticks }
import ./street { Street }
import ./toss { Toss }
import ./traffic { cycle }

pub type Survey {
  pub readonly street: Street,
  pub readonly toss: Toss,
  ticks_tried: Int = 0,
  sure_hops: List<Hop> = [],

  // The fewest sure hops to the plate, from each place that has a sure way there. It's empty until
  // the survey is complete.
  jumps_left: Map<Start, Int> = Map(),
}

pub fn Survey.new(take street: Street, toss: Toss) -> Survey { Survey { street, toss } }

// Tries the next stretch of the cycle, so that no one frame has to wait for it all.
pub fn Survey.extend(edit self) {
  if @is_complete() { return }

  @try_stretch(:wok)
  for tray in 0..@street.trays.size { @try_stretch(:tray(tray)) }
  @ticks_tried = min(@ticks_tried + sure_ticks, cycle)
  if @is_complete() { @count_jumps() }
}

pub fn Survey.is_complete(self) -> Bool { @ticks_tried == cycle }

// Until the survey is complete, nowhere is called a dead end.
pub fn Survey.is_dead_end(self, start: Start) -> Bool {
  @is_complete() and not @jumps_left.has(start)
}

// A jump onto the plate always leads onward, even if it's a fluke or the survey isn't complete.
pub fn Survey.leads_onward(self, from: Start, to: Ending) -> Bool {
  :caught(next) = to else return to is :served
  if not @sure_hops.has(Hop { from, to }) { return false }
  match from {
    :wok => @jumps_left.has(:tray(next))
    :tray(tray) => @is_progress(tray, next)
  }
}

// The shortest way may be the hardest to time, so a tray that's as many jumps from the plate counts
// as well, if it's further across.
fn Survey.is_progress(self, tray: Int, next: Int) -> Bool {
  jumps = @jumps_left.get(:tray(tray)) else return false
  jumps_then = @jumps_left.get(:tray(next)) else return false
  is_further = @street.trays[next].midway().x > @street.trays[tray].midway().x
  jumps_then < jumps or (jumps_then == jumps and is_further)
}

// A run that begins in this stretch and is long enough must include the stretch's last tick. So
// only the hop that's on offer then needs a closer look.
fn Survey.try_stretch(edit self, from: Start) {
  end = @ticks_tried + sure_ticks
  hop = Hop { from, to: jump_from(from, @street, @toss, end - 1).ending }
  if hop.to is :bumped | :fell or @sure_hops.has(hop) { return }

  for first in @ticks_tried..min(end, cycle) {
    if hop.lasts(@street, @toss, first) {
      @sure_hops.push(hop)
      return
    }
  }
}

fn Survey.jumps_after(self, ending: Ending) -> Int? {
  match ending {
    :served => 0
    :caught(tray) => @jumps_left.get(:tray(tray))
    :bumped | :fell => none
  }
}

// Works back from the plate, a jump at a time.
fn Survey.count_jumps(edit self) {
  for jumps in 0..=@street.trays.size {
    for hop in @sure_hops {
      if not @jumps_left.has(hop.from) and @jumps_after(hop.to) == jumps {
        @jumps_left[hop.from] = jumps + 1
      }
    }
  }
}

// Someone who only takes jumps that lead onward never comes back to a tray that they've left.
pub proof fn never_leads_round(survey: Survey, route: [Int], hops: Int) {
  require 1 <= hops < route.size and every tray in route { 0 <= tray < survey.street.trays.size }
  require every hop in 0..hops {
    survey.leads_onward(:tray(route[hop]), :caught(route[hop + 1]))
  }

  claim survey.is_progress(route[0], route[hops])
  claim route[hops] != route[0]

  if hops > 1 { never_leads_round(survey, route, hops - 1) }
}
