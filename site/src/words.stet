// What the page says to the player.
import ./rules/crossing { Crossing }
import ./rules/game { Game }
import ./rules/menu { Evening, Order, evening_menu, night_menu, recipe_for, whole_menu }
import ./rules/night/owls { owl_for }
import ./rules/progress { Progress }
import ./rules/street { Spice }
import ./rules/toss { Toss }
import ./rules/traffic { Carrier, Tray, cycle, reaches_full_speed }

// What's happening, and what to do about it.
pub fn situation(crossing: Crossing) -> Text {
  // A rider is told of a dead end just when they're on one, and their toss is blamed just when it
  // has no sure way across.
  claim judges(result, crossing.is_stranded(), crossing.is_hopeless())

  // A rider is only told "backward" if their toss can go backward off that tray.
  claim if crossing.game.place is :riding(index) and result.contains("backward") {
    can_go_backward(crossing.game.toss, crossing.game.street.trays[index])
  }

  proof hints_blame_nothing(crossing.order)
  game = crossing.game
  match game.place {
    :in_wok if game.toss == recipe_for(crossing.order).toss =>
      "“This toss gets across,” says the cook, “and with every spice, if you time it well.”"
    :in_wok => introduction(crossing.order)
    :flying(_) => "Wheee!"
    :riding(index) =>
      advice(game.street.trays[index], game.toss, crossing.is_stranded(), crossing.is_hopeless())
    :returning(_, _) => "No harm done. A puff of steam takes you back to the wok."
    :on_plate => "The waiter catches you without looking."
  }
}

spec fn judges(words: Str, is_stranded: Bool, is_hopeless: Bool) -> Bool {
  opaque
  words.contains("no sure way on") == is_stranded
    and words.contains("your toss is good") == (is_stranded and not is_hopeless)
    and (words.contains("aim again") or words.contains("ask the cook"))
      == (is_stranded and is_hopeless)
}

spec fn can_go_backward(toss: Toss, tray: Tray) -> Bool {
  any time in 0..cycle { toss.velocity().x + tray.motion(time).x < 0 }
}

proof fn hints_blame_nothing(order: Order) { claim judges(introduction(order), false, false) }

fn advice(tray: Tray, toss: Toss, is_stranded: Bool, is_hopeless: Bool) -> Text {
  claim judges(result, is_stranded, is_hopeless)
  claim if result.contains("backward") { can_go_backward(toss, tray) }

  proof reaches_full_speed(tray)
  if not is_stranded { return about_riding(tray.carrier, toss) }
  if is_hopeless {
    "This toss has no sure way on from here. Go back to the wok, and aim again or ask the cook."
  } else {
    "There's no sure way on from here, but your toss is good. Go back to the wok, and follow the gold dots."
  }
}

// What's shown above the street's hint.
pub fn warning(crossing: Crossing) -> Text? {
  if crossing.game.place is :in_wok and crossing.is_hopeless() {
    "This toss has no sure way across."
  } else {
    none
  }
}

// The dotted preview, in words.
pub fn forecast(game: Game) -> Text? {
  claim (result is none) == (game.preview() is none)

  // The button says that a jump lands, or that it reaches the plate, just when it does.
  claim if result is some(words) and game.preview() is some(flight) {
    words.starts_with("lands") == (flight.ending is :caught(_) | :served)
      and (words == "lands on the plate!") == (flight.ending is :served)
  }

  match (try game.preview()).ending {
    :caught(index) => "lands on the {name_of(game.street.trays[index].carrier)}"
    :served => "lands on the plate!"
    :bumped => "bumps a lantern"
    :fell => "misses"
  }
}

pub fn dish(seasoning: [Spice]) -> Text {
  match seasoning {
    [] => "Morning glory, perfectly plain."
    [only] => "Morning glory with {only.name}."
    [first, second] => "Morning glory with {first.name} and {second.name}."
    else => "Morning glory with garlic, chilli and lime. Perfect!"
  }
}

expect dish([:lime]) == "Morning glory with lime."
expect dish([:garlic, :chilli]) == "Morning glory with garlic and chilli."

// The line under the street's name.
pub fn caption(order: Order, spices: Int) -> Text {
  place = match order {
    :evening(evening) => "Street {evening.number()} of {evening_menu.size}"
    :night(number) => "{number} of {night_menu.size}"
  }

  "{place} · {spices} of 3 spices"
}

pub fn evening_tally(progress: Progress) -> Text { tally(progress, evening_menu, "suppers") }
pub fn night_tally(progress: Progress) -> Text { tally(progress, night_menu, "night orders") }

fn tally(progress: Progress, orders: [Order], noun: Str) -> Text {
  (served, spices) = (progress.served_count(orders), progress.spice_count(orders))
  "{served} of {orders.size} {noun} served, with {spices} of {orders.size * Spice.all.size} spices."
}

pub fn loaded(carried: Progress) -> Text {
  "Loaded {carried.served_count(whole_menu).with_noun("supper", "suppers")}."
}

pub table thanks(order: Order) -> Str {
  :evening(evening) => evening_thanks(evening)
  :night(number)    => owl_for(number).thanks
}

table evening_thanks(evening: Evening) -> Str {
  :bus_stop_lane  => "That’s the first thing to arrive on time by that bus."
  :bakers_hoist   => "I have always admired a good rise."
  :bell_alley     => "It came in backward, but perfectly in tune."
  :rush_hour      => "I counted six traffic offenses. I shall eat the evidence."
  :lantern_market => "I foresaw a short, green stranger."
  :skytrain_road  => "I thought I’d found a comet. This is much better."
  :builders_yard  => "Sound stems, and a level landing. Who built this?"
  :grand_parade   => "Not bad. In my day, we did it without the bus."
}

table name_of(carrier: Carrier) -> Str {
  :bystander => "pot lid"
  :tuk_tuk   => "tuk-tuk"
  :bicycle   => "bicycle"
  :bus       => "bus"
  :skytrain  => "skytrain"
  :hoist     => "hoist"
}

fn about_riding(carrier: Carrier, toss: Toss) -> Str {
  claim judges(result, false, false)
  claim result.contains("backward") == (carrier is :bicycle and toss.reach <= 21)
  claim result.contains("jump short") == (carrier is :bicycle and toss.reach >= 22)

  match carrier {
    :bystander => "This pot lid stands still, so your jump is just the toss."
    :tuk_tuk => "A tuk-tuk nudges your jump along. Go when the dots turn gold."
    :bicycle if toss.velocity().x + carrier.cruise.x < 0 =>
      "An oncoming bicycle folds your jump backward. Once it turns, it helps you on."
    :bicycle => "An oncoming bicycle cuts your long jump short. Once it turns, it helps you on."
    :bus => "A bus stretches your jump long. Go when the dots turn gold."
    :skytrain => "The skytrain flings you furthest of all. Go before it brakes."
    :hoist => "A rising hoist makes your jump soar, and a sinking one flattens it."
  }
}

table introduction(order: Order) -> Str {
  :evening(evening) => evening_hint(evening)
  :night(_)         => night_hint(recipe_for(order).toss)
}

table evening_hint(evening: Evening) -> Str {
  :bus_stop_lane  => "Drag to aim, and toss when the dots turn gold. That toss is the only jump you get."
  :bakers_hoist   => "The baker dines upstairs. Find something that’s going up."
  :bell_alley     => "Ride under the lanterns, and come at the plate backward. A short, tall toss folds best."
  :rush_hour      => "Everyone is going home at once. Whatever you miss will come round again."
  :lantern_market => "The lanterns hang low tonight, so keep your toss lower still."
  :skytrain_road  => "There’s a train to catch, if you can get up to it."
  :builders_yard  => "Go over the first lanterns, and under the second."
  :grand_parade   => "The cook’s mother is waiting. You’ll need every shape of jump that you know."
}

// A night order's hint, which gives the shape of the cook's toss and not its numbers.
fn night_hint(toss: Toss) -> Str {
  claim result.contains("short") == (toss.reach <= 12)
  claim result.contains("long") == (toss.reach >= 18)
  claim result.contains("low") == (toss.height <= 12)
  claim result.contains("tall") == (toss.height >= 18)
  claim judges(result, false, false)

  // Mind words such as "along", "follow" and "stall", which have a hint inside them.
  match (toss.reach, toss.height) {
    (1..=12, 1..=12) => "The cook keeps it short and low, so as not to wake the neighbors."
    (1..=12, 13..=17) => "A short toss will do. Let the night traffic do the traveling."
    (1..=12, _) => "The cook’s toss is short and tall, like steam from a kettle."
    (13..=17, 1..=12) => "Keep it low, like a cat crossing the street after dark."
    (13..=17, 13..=17) => "The cook is giving nothing away tonight."
    (13..=17, _) => "This one needs a tall toss. Aim for the moon."
    (_, 1..=12) => "The cook skims it long and low, like a stone across the canal."
    (_, 13..=17) => "It’s a long toss tonight. Put your shoulder into it."
    else => "Make it long and tall, and give the night owls something to see."
  }
}
