// A known way across a street. Playing one through the real game shows that it can be crossed.
import ./game { Game }
import ./street { Street }
import ./toss { Toss }

// A toss, and the time of each jump.
pub data Recipe { toss: Toss, times: List<Int> }

// The game as it stands once the recipe's last jump has ended.
pub fn Recipe.play(self, street: Street) -> Game {
  var game = Game(street)
  game.aim(@toss)
  for time in @times {
    while game.time < time { game.tick() }
    game.go()
  }

  while game.place is :flying(_) { game.tick() }
  game
}
