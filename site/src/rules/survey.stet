// Where one toss can lead in one street, by sure hops. A player may wait as long as they like, and
// the traffic repeats, so one cycle has every hop that there is.
import ./flight { Ending }
import ./hop { Hop, Start, is_offered_from, is_sure, is_sure_before, jump_from, sure_ticks }
import ./street { Street }
import ./toss { Toss }
import ./traffic { cycle }

pub type Survey {
  pub readonly street: Street,
  pub readonly toss: Toss,
  ticks_tried: Int = 0,
  sure_hops: List<Hop> = [],

  // The fewest sure hops to the plate, from each place that has a sure way there. It's empty until
  // the survey is complete.
  jumps_left: Map<Start, Int> = Map(),
}
  claim 0 <= @ticks_tried <= cycle
  // Though it skips most ticks, it finds every sure hop of its own toss, and nothing else.
  claim every hop: Hop {
    @sure_hops.has(hop) == is_sure_before(@ticks_tried, hop, @street, @toss)
  }
  claim if @ticks_tried == cycle {
    are_fewest(@jumps_left, @sure_hops)
  } else {
    @jumps_left.size == 0
  }

pub fn Survey.new(take street: Street, toss: Toss) -> Survey { Survey { street, toss } }

// Tries the next stretch of the cycle, so that no one frame has to wait for it all.
pub fn Survey.extend(edit self) {
  claim @toss == old @toss and identical(@street, old @street)

  if @is_complete() { return }

  try_stretch(edit @sure_hops, @street, @toss, :wok, @ticks_tried)
  for tray in 0..@street.trays.size {
    invariant every hop: Hop {
      is_tried = not (hop.from is :tray(index) and index >= tray)
      @sure_hops.has(hop) == is_sure_before(
        if is_tried { min(@ticks_tried + sure_ticks, cycle) } else { @ticks_tried },
        hop,
        @street,
        @toss,
      )
    }

    try_stretch(edit @sure_hops, @street, @toss, :tray(tray), @ticks_tried)
  }

  @ticks_tried = min(@ticks_tried + sure_ticks, cycle)
  if @ticks_tried == cycle { @jumps_left = count_jumps(@sure_hops) }
}

pub fn Survey.is_complete(self) -> Bool { @ticks_tried == cycle }

// Until the survey is complete, nowhere is called a dead end.
pub fn Survey.is_dead_end(self, start: Start) -> Bool {
  @is_complete() and not @jumps_left.has(start)
}

// How many jumps the shortest sure way from there takes.
pub fn Survey.fewest_jumps(self, start: Start) -> Int? { @jumps_left.get(start) }

// A jump onto the plate always leads onward, even if it's a fluke or the survey isn't complete.
pub fn Survey.leads_onward(self, from: Start, to: Ending) -> Bool {
  :caught(next) = to else return to is :served
  if not @sure_hops.has(Hop { from, to }) { return false }
  match from {
    :wok => @jumps_left.has(:tray(next))
    :tray(tray) => @is_progress(tray, next)
  }
}

// The shortest way may be the hardest to time, so a tray that's as many jumps from the plate counts
// as well, if it's further across.
fn Survey.is_progress(self, tray: Int, next: Int) -> Bool {
  jumps = @jumps_left.get(:tray(tray)) else return false
  jumps_then = @jumps_left.get(:tray(next)) else return false
  is_further = @street.trays[next].midway().x > @street.trays[tray].midway().x
  jumps_then < jumps or (jumps_then == jumps and is_further)
}

// What a whole survey would say of the wok, without trying the trays that the toss never reaches.
pub fn has_sure_way(street: Street, toss: Toss) -> Bool {
  var reached: List<Start> = [:wok], tried = 0
  while reached.get(tried) is some(from) {
    var hops = List<Hop>()
    for begin in 0..cycle by sure_ticks { try_stretch(edit hops, street, toss, from, begin) }
    for hop in hops {
      :caught(tray) = hop.to else return true
      if not reached.has(:tray(tray)) { reached.push(:tray(tray)) }
    }

    tried += 1
  }

  false
}

// A run that begins in this stretch and is long enough must include the stretch's last tick. So
// only the hop that's on offer then needs a closer look.
fn try_stretch(edit hops: List<Hop>, street: Street, toss: Toss, from: Start, begin: Int) {
  claim every hop: Hop {
    hops.has(hop)
      == ((old hops).has(hop)
        or (hop.from == from
          and hop.to is :caught(_) | :served
          and any first in begin..min(begin + sure_ticks, cycle) {
            is_offered_from(first, hop, street, toss)
          }))
  }

  end = begin + sure_ticks
  offered = Hop { from, to: jump_from(from, street, toss, end - 1).ending }
  if offered.to is :bumped | :fell or hops.has(offered) { return }

  for first in begin..min(end, cycle) {
    if offered.lasts(street, toss, first) {
      prove is_offered_from(first, offered, street, toss)
      hops.push(offered)
      return
    }
  }
}

fn jumps_after(jumps_left: Map<Start, Int>, ending: Ending) -> Int? {
  match ending {
    :served => 0
    :caught(tray) => jumps_left.get(:tray(tray))
    :bumped | :fell => none
  }
}

// Works back from the plate, a jump at a time, until that finds nowhere new.
fn count_jumps(hops: [Hop]) -> Map<Start, Int> {
  claim are_fewest(result, hops)

  var jumps_left = Map<Start, Int>(), jumps = 0
  loop {
    invariant jumps >= 0 and every _, count in jumps_left { count <= jumps }
    invariant are_enough(jumps_left, hops)
    invariant every hop in hops {
      is_counted(hop, jumps_left) or jumps_after(jumps_left, hop.to) == jumps
    }

    var has_grown = false
    for at, hop in hops {
      invariant every _, count in jumps_left {
        count <= jumps or (has_grown and count == jumps + 1)
      }

      invariant are_enough(jumps_left, hops)
      invariant every index in 0..hops.size {
        is_counted(hops[index], jumps_left)
          or (jumps_after(jumps_left, hops[index].to) is some(then)
            and (then > jumps or (then == jumps and index >= at)))
      }

      if not jumps_left.has(hop.from) and jumps_after(jumps_left, hop.to) == jumps {
        jumps_left[hop.from] = jumps + 1
        has_grown = true
      }
    }

    if not has_grown { return jumps_left }
    jumps += 1
  }
}

// Each place that has a way to the plate is counted, by its shortest, and no other is.
spec fn are_fewest(jumps_left: Map<Start, Int>, hops: [Hop]) -> Bool {
  are_enough(jumps_left, hops) and every hop in hops { is_counted(hop, jumps_left) }
}

spec fn are_enough(jumps_left: Map<Start, Int>, hops: [Hop]) -> Bool {
  every start, count in jumps_left {
    count >= 1 and any hop in hops {
      hop.from == start and jumps_after(jumps_left, hop.to) == count - 1
    }
  }
}

spec fn is_counted(hop: Hop, jumps_left: Map<Start, Int>) -> Bool {
  if jumps_after(jumps_left, hop.to) is some(then) {
    jumps_left.get(hop.from) is some(count) and count <= then + 1
  }
}

// A landing that leads onward is sure, and leaves you where another sure hop leads onward. With
// never_leads_round, that means that following them ends on the plate.
pub proof fn never_strands(survey: Survey, from: Start, tray: Int) {
  require survey.leads_onward(from, :caught(tray))
  claim is_sure(Hop { from, to: :caught(tray) }, survey.street, survey.toss)
  claim not survey.is_dead_end(:tray(tray)) and has_way_on(survey, :tray(tray))
}

// From a dead end, sure hops only lead to other dead ends. From anywhere else, one leads onward.
pub proof fn warns_of_just_dead_ends(survey: Survey, from: Start) {
  require survey.is_complete()
  claim survey.is_dead_end(from) == not has_way_on(survey, from)
  claim every to: Ending {
    if survey.is_dead_end(from) and is_sure(Hop { from, to }, survey.street, survey.toss) {
      to is :caught(tray) and survey.is_dead_end(:tray(tray))
    }
  }
}

spec fn has_way_on(survey: Survey, from: Start) -> Bool {
  any hop in survey.sure_hops { hop.from == from and survey.leads_onward(from, hop.to) }
}

// Someone who only takes jumps that lead onward never comes back to a tray that they've left.
pub proof fn never_leads_round(survey: Survey, route: [Int], hops: Int) {
  require 1 <= hops < route.size and every tray in route { 0 <= tray < survey.street.trays.size }
  require every hop in 0..hops {
    survey.leads_onward(:tray(route[hop]), :caught(route[hop + 1]))
  }

  claim survey.is_progress(route[0], route[hops])
  claim route[hops] != route[0]

  if hops > 1 { never_leads_round(survey, route, hops - 1) }
}
