// What every night order has to be. These play the real game, and share no code with the inspection
// that chose the seeds.
import codec
import sha256
import ./inspection { flaw_in }
import ../flight { Flight }
import ../game { Game }
import ../helpers { survey_of }
import ../survey { has_sure_way }
import ../toss { Toss }
import ../traffic { Carrier }

fn after_going_at(time: Int, take game: Game) -> Game {
  expect game.time <= time
  while game.time < time { game.tick() }
  game.go()
  while game.place is :flying(_) { game.tick() }
  game
}

fn in_the_wok(number: Number) -> Game {
  var game = Game(night_order(number).street)
  game.aim(night_order(number).recipe.toss)
  game
}

test "the cook's way is all gold, and each jump is on offer with its spices for nine ticks" {
  number = each(1..=100)
  var game = in_the_wok(number)
  survey = survey_of(game.street, game.toss)
  expect game.street.garnishes.size == 3
  for time in night_order(number).recipe.times {
    from = game.place.start() else panic("the cook has something to jump from")
    landed = after_going_at(time, game)
    expect survey.leads_onward(
      from,
      if landed.place is :riding(next) { :caught(next) } else { :served },
    )
    for slip in -4..=4 {
      other = after_going_at(time + slip, game)
      expect other.place == landed.place and other.seasoning.size == landed.seasoning.size
      expect other.seasoning.all(spice => landed.seasoning.has(spice))
    }

    game = landed
  }

  expect game.place == :on_plate and game.seasoning.size == 3
}

test "the cook's shortest sure way takes 3 or 4 jumps, then 4 to 6, and then 6 to 8" {
  number = each(1..=100)
  (least, most) = if number <= 10 { (3, 4) } else if number <= 50 { (4, 6) } else { (6, 8) }
  game = in_the_wok(number)
  expect survey_of(game.street, game.toss).fewest_jumps(:wok) is some(jumps)
    and least <= jumps <= most
}

test "each opens at 15 and 15, which has no sure way across" {
  game = Game(night_order(each(1..=100)).street)
  expect game.toss == Toss { reach: 15, height: 15 }
  expect survey_of(game.street, game.toss).is_dead_end(:wok)
}

test "no toss has a sure way across five orders in a row" {
  set_time_limit(5m)
  reach = each(1..=30)
  for height in 1..=30 {
    // Of the five after an order that stops the toss, this finds the last that does too.
    var stopped = 0
    while stopped + 5 <= 100 {
      var next = stopped + 5
      while has_sure_way(night_order(next).street, Toss { reach, height }) {
        next -= 1
        expect next > stopped
      }

      stopped = next
    }
  }
}

// What someone who watched the cook's jump would say of it.
fn sights_of(game: Game, flight: Flight) -> List<Text> {
  var sights = List<Text>()
  if game.place is :riding(tray) {
    carrier = game.street.trays[tray].carrier
    sights.push(carrier.name)
    if carrier is :bicycle and flight.end().x < flight.arc.from.x - 4000 { sights.push("backward") }
  }

  for lanterns in game.street.lanterns {
    for age in 1..=flight.ticks {
      (before, here) = (flight.arc.at(age - 1), flight.arc.at(age))
      if (before.x < lanterns.bottom.x) == (here.x < lanterns.bottom.x) { continue }
      if here.y < lanterns.bottom.y { sights.push("under") }
      if here.y > lanterns.bottom.y + Int(lanterns.count) * 5200 { sights.push("over") }
    }
  }

  sights
}

test "in each ten, the cook rides every carrier, jumps backward, and goes over and under lanterns" {
  ten = each(0..10)
  var sights = List<Text>()
  for number in ten * 10 + 1..=ten * 10 + 10 {
    var game = in_the_wok(number)
    for time in night_order(number).recipe.times {
      while game.time < time { game.tick() }
      sights += sights_of(game, game.preview() else panic("the cook has something to jump from"))
      game = after_going_at(time, game)
    }
  }

  expect Carrier.all.size == 6 and Carrier.all.all(carrier => sights.has(carrier.name))
  expect sights.has("backward") and sights.has("over") and sights.has("under")
}

// A tray reaches 50 pixels to either side and 20 down, and its rider 55 up. The plate is as wide.
test "no tray or rider passes through a lantern, its string or the plate" {
  street = night_order(each(1..=100)).street
  for tray in street.trays {
    for time in 0..960 {
      place = tray.at(time)
      for lanterns in street.lanterns {
        expect (place.x - lanterns.bottom.x).abs() > 7600 or place.y + 5500 < lanterns.bottom.y
      }

      expect (place.x - street.plate.x).abs() > 10000 or place.y + 5500 < street.plate.y - 1200
    }
  }
}

test "no two orders have their trays in the same places" {
  homes = drafts.map(order => order.street.trays.map(tray => tray.home))
  expect Set.of(homes).size == 100
}

test "every order still passes the inspection" {
  set_time_limit(120s)
  number = each(1..=100)
  expect flaw_in(number, night_order(number)) is none
}

fn describe(order: Draft) -> Text {
  (street, toss) = (order.street, order.recipe.toss)
  parts = street.trays.map(it => "{it.carrier.name} {it.home.x} {it.home.y} {it.lap} {it.lead}")
    + street.lanterns.map(it => "{it.bottom.x} {it.bottom.y} {it.count}")
    + street.garnishes.map(it => "{it.spice.name} {it.at.x} {it.at.y}")
  "{parts.join(", ")}, {street.plate.x} {street.plate.y}, {toss.reach} {toss.height}"
}

// People have records on these streets. If this fails, undo whatever moved them.
test "a number is always the same street" {
  expect codec.hex(sha256.sha256(drafts.map(describe).join("\n")))[..16] == "26fab73c041003d8"
}
