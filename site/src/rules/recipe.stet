// A known way across a street. Playing one through the real game shows that it can be crossed.
import ./game { Game }
import ./hop { Hop, sure_ticks }
import ./street { Street }
import ./toss { Toss }

// A toss, and the time of each jump.
pub data Recipe { toss: Toss, times: List<Int> }

// The game as it stands once the recipe's last jump has ended.
pub fn Recipe.play(self, street: Street) -> Game {
  var game = Game(street)
  game.aim(@toss)
  for time in @times {
    while game.time < time { game.tick() }
    game.go()
  }

  while game.place is :flying(_) { game.tick() }
  game
}

// Whether each jump lands, and would have done so on any of the nine ticks around its time.
pub fn Recipe.has_no_fluke(self, street: Street) -> Bool {
  var game = Game(street)
  game.aim(@toss)
  for time in @times {
    while game.time < time { game.tick() }
    to = game.preview()?.ending else return false
    from = game.place.start() else return false
    if to is :bumped | :fell or not Hop { from, to }.lasts(street, @toss, time - sure_ticks / 2) {
      return false
    }

    game.go()
  }

  true
}
