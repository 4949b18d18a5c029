// What the page says to the player.
import ./rules/game { Game }
import ./rules/menu { Order }
import ./rules/traffic { Carrier }

// What's happening, and what to do about it.
pub fn situation(order: Order, game: Game) -> Text {
  match game.place {
    :in_wok => introduction(order)
    :flying(_) => "Wheee!"
    :riding(index) => about_riding(game.street.trays[index].carrier)
    :returning(_, _) => "No harm done. A puff of steam takes you back to the wok."
    :on_plate => "The waiter catches you without looking."
  }
}

// The dotted preview, in words.
pub fn forecast(game: Game) -> Text? {
  match (try game.preview()).ending {
    :caught(index) => "lands on the {name_of(game.street.trays[index].carrier)}"
    :served => "lands on the plate!"
    :bumped => "bumps a lantern"
    :fell => "misses"
  }
}

table name_of(carrier: Carrier) -> Str {
  :bystander => "pot lid"
  :tuk_tuk   => "tuk-tuk"
  :bicycle   => "bicycle"
  :bus       => "bus"
  :skytrain  => "skytrain"
  :hoist     => "hoist"
}

table about_riding(carrier: Carrier) -> Str {
  :bystander => "This pot lid stands still, so your jump is just the toss."
  :tuk_tuk   => "A tuk-tuk nudges your jump along. Go when the dots turn gold."
  :bicycle   => "An oncoming bicycle folds your jump backward. Once it turns, it helps you on."
  :bus       => "A bus stretches your jump long. Go when the dots turn gold."
  :skytrain  => "The skytrain flings you furthest of all. Go before it brakes."
  :hoist     => "A rising hoist makes your jump soar, and a sinking one flattens it."
}

table introduction(order: Order) -> Str {
  :bus_stop_lane  => "Drag to aim, and toss when the dots turn gold. That toss is the only jump you get."
  :bakers_hoist   => "The baker dines upstairs. Find something that’s going up."
  :bell_alley     => "Ride under the lanterns, and come at the plate backward. A short, tall toss folds best."
  :rush_hour      => "Everyone is going home at once. Whatever you miss will come round again."
  :lantern_market => "The lanterns hang low tonight, so keep your toss lower still."
  :skytrain_road  => "There’s a train to catch, if you can get up to it."
  :builders_yard  => "Go over the first lanterns, and under the second."
  :grand_parade   => "The cook’s mother is waiting. You’ll need every shape of jump that you know."
}
