import ./flight { Arc, follow }
import ./game { Game }
import ./helpers { likely_toss, survey_of }
import ./menu { Evening, Order, evening_menu, recipe_for }
import ./space { pixels }
import ./traffic { Tray }

test "only the trays in step with the toss have a way to the plate" {
  // This toss covers 160 pixels, so it lands on the plate from 510, and between trays from 250.
  toss = Toss { reach: 16, height: 10 }
  trays = [250, 350, 510].map(x => Tray { carrier: :bystander, home: pixels(x, 215) })
  street = Street { trays, plate: pixels(670, 215) }
  survey = survey_of(street, toss)
  expect [0, 1, 2].map(tray => survey.is_dead_end(:tray(tray))) == [true, false, false]
  expect survey.leads_onward(:tray(1), :caught(2)) and survey.leads_onward(:tray(2), :served)
  expect not survey.leads_onward(:tray(2), :caught(1))
    and not survey.leads_onward(:tray(1), :caught(0))

  var unfinished = Survey(street, toss)
  while not unfinished.is_complete() {
    expect not unfinished.is_dead_end(:tray(0))
    expect not unfinished.leads_onward(:tray(1), :caught(2))
    expect unfinished.leads_onward(:tray(2), :served)
    unfinished.extend()
  }
}

test "a longer way round leads onward, but a swap with the vehicle behind doesn't" {
  survey = survey_of(Evening.rush_hour.street, recipe_for(:evening(:rush_hour)).toss)
  expect survey.jumps_left.get(:tray(2)) == survey.jumps_left.get(:tray(1))
  expect survey.leads_onward(:tray(1), :caught(2))
  expect not survey.leads_onward(:tray(3), :caught(4))
}

// Plays the real game, trying a jump at every tick of the next cycle and a little more. It takes
// each that has ended in the same place nine times running.
fn can_be_served(start: Game, edit visited: List<Int>) -> Bool {
  :riding(tray) = start.place else return start.place == :on_plate
  if visited.has(tray) { return false }
  visited.push(tray)

  var waiting = start, last_place = start.place, run = 0
  for _ in 0..cycle + 8 {
    landed = after_jump(waiting)
    run = if landed.place == last_place { run + 1 } else { 1 }
    if run == 9 and can_be_served(landed, edit visited) { return true }
    last_place = landed.place
    waiting.tick()
  }

  false
}

fn after_jump(take game: Game) -> Game {
  game.go()
  while game.place is :flying(_) { game.tick() }
  game
}

test "a tray is called a dead end just when no play without a fluke gets from it to the plate" {
  set_time_limit(120s)
  order = each(evening_menu)

  // Each of these lands on some tray of every street.
  toss = each(
    recipe_for(order).toss,
    Toss {},
    Toss { reach: 16, height: 3 },
    Toss { reach: 24, height: 30 },
  )
  var game = Game(order.street())
  game.aim(toss)
  while after_jump(game).place is not :riding(_) {
    expect game.time < cycle
    game.tick()
  }

  rider = after_jump(game)
  :riding(tray) = rider.place else panic("the loop waited for a catch")
  var visited = List<Int>()
  expect survey_of(order.street(), toss).is_dead_end(:tray(tray))
    == not can_be_served(rider, edit visited)
}

// A slow, plain model, which tries every tick. It has the longest run of each hop that's on offer.
data Model { street: Street, runs: Map<Hop, Int> }

fn starts_of(street: Street) -> List<Start> {
  List.filled_by(street.trays.size, tray => Start.tray(tray)) + [Start.wok]
}

fn Model.new(street: Street, toss: Toss) -> Model {
  var runs = Map<Hop, Int>()
  for from in starts_of(street) {
    round = List.filled_by(960, time => match from {
      :wok => follow(street, Arc.from_wok(toss, time)).ending
      :tray(tray) => follow(street, Arc.from_tray(street, tray, toss, time)).ending
    })

    var last = Ending.fell, run = 0
    for to in round + round {
      run = if to == last { run + 1 } else { 1 }
      last = to
      runs[Hop { from, to }] = max(run, runs.get(Hop { from, to }) else 0)
    }
  }

  Model { street, runs }
}

fn Model.fewest_jumps(self, start: Start) -> Int? {
  var places: List<Start> = [start]
  for jumps in 1..=@street.trays.size + 1 {
    ends = @runs.filter((hop, run) => run >= 9 and places.has(hop.from)).keys().map(hop => hop.to)
    if ends.has(:served) { return jumps }
    places = starts_of(@street).filter(place => place is :tray(tray) and ends.has(:caught(tray)))
  }

  none
}

fn Model.is_gold(self, hop: Hop, run: Int) -> Bool {
  match (hop.from, hop.to) {
    (_, :served) => true
    (:wok, :caught(next)) => run >= 9 and @fewest_jumps(:tray(next)) is not none
    (:tray(tray), :caught(next)) => run >= 9
      and @fewest_jumps(:tray(tray)) is some(now)
      and @fewest_jumps(:tray(next)) is some(then)
      and (then, -@street.trays[next].midway().x) < (now, -@street.trays[tray].midway().x)
    else => false
  }
}

test "the survey agrees with a model that tries every tick" (order: Order, drawn: Toss) {
  set_time_limit(120s)
  toss = likely_toss(order, drawn)
  (survey, model) = (survey_of(order.street(), toss), Model(order.street(), toss))
  for start in starts_of(order.street()) {
    expect survey.is_dead_end(start) == (model.fewest_jumps(start) is none)
    expect survey.fewest_jumps(start) == model.fewest_jumps(start)
  }

  expect has_sure_way(order.street(), toss) == (model.fewest_jumps(:wok) is not none)

  for hop, run in model.runs {
    expect survey.leads_onward(hop.from, hop.to) == model.is_gold(hop, run)
  }
}

test "a hop that lasts nine ticks is sure, and one that lasts eight isn't" {
  (street, hoist) = (Evening.bakers_hoist.street, Start.tray(2))
  (toss, ticks) = each((Toss { reach: 10, height: 16 }, 9), (Toss { reach: 11, height: 12 }, 8))
  expect Model(street, toss).runs.get(Hop { from: hoist, to: :served }) == ticks
  expect survey_of(street, toss).is_dead_end(hoist) == (ticks == 8)
}

test "those nine ticks are found wherever they fall, even across the end of the round" {
  set_time_limit(120s)
  bakery = Evening.bakers_hoist.street
  for lead in 0..240 {
    street = Street { ..bakery, trays: [Tray { ..bakery.trays[2], lead }] }
    expect not survey_of(street, Toss { reach: 10, height: 16 }).is_dead_end(:tray(0))
  }
}

test "each street has as many tosses with a sure way across as its owner counted" {
  set_time_limit(10m)
  evening = each(Evening.all)
  var count = 0
  for reach in 1..=30 {
    for height in 1..=30 {
      if not survey_of(evening.street, Toss { reach, height }).is_dead_end(:wok) { count += 1 }
    }
  }

  expect count == [595, 593, 397, 739, 250, 441, 485, 262][Int(evening)]
}

// Whether a player reaches the plate within so many jumps, whichever of their choices they take.
fn is_sure_of_supper(choices: [Hop], start: Start, jumps: Int) -> Bool {
  hops = choices.filter(hop => hop.from == start)
  if jumps == 0 or hops.is_empty() { return false }
  hops.all(hop => match hop.to {
    :caught(next) => is_sure_of_supper(choices, :tray(next), jumps - 1)
    else => hop.to == :served
  })
}

test "jumps that lead onward reach the plate, except from a dead end" (order: Order, drawn: Toss) {
  set_time_limit(120s)
  toss = likely_toss(order, drawn)
  (starts, survey) = (starts_of(order.street()), survey_of(order.street(), toss))
  choices =
    Model(order.street(), toss).runs.keys().filter(hop => survey.leads_onward(hop.from, hop.to))
  for from in starts {
    // A fluke onto the plate is the only way on from a dead end.
    expect is_sure_of_supper(choices, from, starts.size)
      == (not survey.is_dead_end(from) or choices.has(Hop { from, to: :served }))
  }
}
