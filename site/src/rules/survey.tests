import ./game { Game }
import ./menu { Order, recipe_for }
import ./space { pixels }
import ./traffic { Tray }

fn survey_of(street: Street, toss: Toss) -> Survey {
  var survey = Survey(toss)
  while not survey.is_complete() { survey.extend(street, 100) }
  survey
}

test "only the trays in step with the toss have a way to the plate" {
  // This toss covers 160 pixels, so it lands on the plate from 510, and between trays from 250.
  toss = Toss { reach: 16, height: 10 }
  trays = [250, 350, 510].map(x => Tray { carrier: :bystander, home: pixels(x, 215) })
  street = Street { trays, plate: pixels(670, 215) }
  survey = survey_of(street, toss)
  expect [0, 1, 2].map(tray => survey.is_dead_end(tray)) == [true, false, false]
  expect survey.leads_onward(street, 1, :caught(2)) and survey.leads_onward(street, 2, :served)
  expect not survey.leads_onward(street, 2, :caught(1))
    and not survey.leads_onward(street, 1, :caught(0))

  var unfinished = Survey(toss)
  unfinished.extend(street, cycle - 1)
  expect not unfinished.is_dead_end(0)
}

test "a longer way round leads onward, but a swap with the vehicle behind doesn't" {
  rush = Order.rush_hour.street
  survey = survey_of(rush, recipe_for(:rush_hour).toss)
  expect survey.jumps_left.get(2) == survey.jumps_left.get(1)
  expect survey.leads_onward(rush, 1, :caught(2))
  expect not survey.leads_onward(rush, 3, :caught(4))
}

// Plays the real game, trying a jump at every tick of the next cycle from every tray it reaches.
fn can_be_served(start: Game, edit visited: List<Int>) -> Bool {
  :riding(tray) = start.place else return start.place == :on_plate
  if visited.has(tray) { return false }
  visited.push(tray)

  var waiting = start
  for _ in 0..cycle {
    if can_be_served(after_jump(waiting), edit visited) { return true }
    waiting.tick()
  }

  false
}

fn after_jump(take game: Game) -> Game {
  game.go()
  while game.place is :flying(_) { game.tick() }
  game
}

test "a tray is called a dead end just when no amount of play gets from it to the plate" {
  set_time_limit(120s)
  order = each(Order.all)

  // Each of these lands on some tray of every street.
  toss = each(
    recipe_for(order).toss,
    Toss {},
    Toss { reach: 16, height: 3 },
    Toss { reach: 24, height: 30 },
  )
  var game = Game(order.street)
  game.aim(toss)
  while after_jump(game).place is not :riding(_) {
    expect game.time < cycle
    game.tick()
  }

  rider = after_jump(game)
  :riding(tray) = rider.place else panic("the loop waited for a catch")
  var visited = List<Int>()
  expect survey_of(order.street, toss).is_dead_end(tray) == not can_be_served(rider, edit visited)
}

fn onward_endings(survey: Survey, street: Street, tray: Int) -> List<Ending> {
  var endings = List<Ending>()
  for time in 0..cycle {
    ending = follow(street, Arc.from_tray(street, tray, survey.toss, time)).ending
    if not endings.has(ending) { endings.push(ending) }
  }

  endings.filter(ending => survey.leads_onward(street, tray, ending))
}

// Whether a rider reaches the plate within so many jumps, whichever of their choices they take.
fn is_sure_of_supper(choices: [List<Ending>], tray: Int, jumps: Int) -> Bool {
  if jumps == 0 or choices[tray].is_empty() { return false }
  choices[tray].all(ending => match ending {
    :caught(next) => is_sure_of_supper(choices, next, jumps - 1)
    else => ending == :served
  })
}

test "jumps that lead onward reach the plate, except from a dead end" (order: Order, toss: Toss) {
  set_time_limit(120s)
  (street, trays) = (order.street, order.street.trays.size)
  survey = survey_of(street, toss)
  choices = List.filled_by(trays, tray => onward_endings(survey, street, tray))
  for tray in 0..trays {
    expect is_sure_of_supper(choices, tray, trays) == not survey.is_dead_end(tray)
  }
}
