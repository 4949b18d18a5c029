// A try at one order. It keeps a survey in step with the game's toss, and so decides which jumps
// are gold, and when to warn the player.
import ./game { Game }
import ./menu { Order }
import ./survey { Survey }
import ./toss { Toss }

// A survey takes a little of each tick. It's done in 36 ticks in the wok, where a drag keeps
// starting it afresh, and in 18 once the toss is made.
const stretches_while_aiming = 3
const stretches_once_tossed = 6

// Whether going now would miss, merely land, or lead on to the plate.
pub type Prospect = poor | safe | golden

pub type Crossing {
  pub readonly order: Order,
  pub readonly game: Game,
  pub readonly survey: Survey,
}
  // The street that's played is the one whose recipe is proved to get across.
  claim identical(@game.street, @order.street())
  // The colors and the warnings are never those of an earlier aim, or of another street.
  claim @survey.toss == @game.toss and identical(@survey.street, @game.street)

pub fn Crossing.new(order: Order) -> Crossing {
  game = Game(order.street())
  Crossing { order, survey: Survey(game.street, game.toss), game }
}

pub fn Crossing.aim(edit self, toss: Toss) {
  @game.aim(toss)
  if @survey.toss != @game.toss { @survey = Survey(@game.street, @game.toss) }
}

pub fn Crossing.go(edit self) { @game.go() }
pub fn Crossing.give_up(edit self) { @game.give_up() }

pub fn Crossing.tick(edit self) {
  @game.tick()
  stretches = if @game.place is :in_wok { stretches_while_aiming } else { stretches_once_tossed }
  for _ in 0..stretches { @survey.extend() }
}

// Whether the toss is known to have no sure way from the wok to the plate.
pub fn Crossing.is_hopeless(self) -> Bool { @survey.is_dead_end(:wok) }

// Whether it's known to have none from the tray that's being ridden.
pub fn Crossing.is_stranded(self) -> Bool {
  @game.place is :riding(tray) and @survey.is_dead_end(:tray(tray))
}

pub fn Crossing.prospect(self) -> Prospect {
  // The dots are green or gold just when the jump lands.
  claim (result != :poor)
    == (@game.preview() is some(flight) and flight.ending is :caught(_) | :served)

  // They're gold just when the jump leads onward from where you are, as one to the plate does.
  claim if @game.preview() is some(flight) {
    (result == :golden) == match @game.place {
      _ if flight.ending is :served => true
      :riding(tray) => @survey.leads_onward(:tray(tray), flight.ending)
      else => @survey.leads_onward(:wok, flight.ending)
    }
  }

  start = @game.place.start() else return :poor
  ending = @game.preview()?.ending else return :poor
  if ending is :bumped | :fell { return :poor }
  if @survey.leads_onward(start, ending) { :golden } else { :safe }
}
