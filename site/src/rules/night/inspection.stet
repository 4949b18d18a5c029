// Decides whether a draft is fit to be a night order. The page never calls this. It's how the seeds
// were chosen, and the tests keep asking it about them.
import ./brief { Feat, Number, theme_of }
import ./draft { Draft, draft }
import ./tidiness { is_tidy }
import ../flight { Flight }
import ../hop { Start, jump_from, sure_ticks }
import ../street { Spice, Street }
import ../survey { Survey, has_sure_way }
import ../toss { Toss, notches }

// The cook's jumps still land if they're this many ticks early or late, as the evening's do.
const leeway = 10

pub type Flaw =
  | untidy
  | misses
  | dull
  | fiddly
  | needs_no_aim
  | has_a_shortcut
  | too_hard_to_find
  | too_easy_to_find

// The most tosses that may have a sure way across, out of a sample of a hundred.
table most_answers(number: Number) -> Int {
  1..=10  => 24
  11..=50 => 18
  else    => 14
}

data Jump { from: Start, flight: Flight }

pub fn first_sound_seed(number: Number, from: Int = 0) -> Int {
  var seed = from
  while not (draft(number, seed) is some(drafted) and flaw_in(number, drafted) is none) {
    seed += 1
  }

  seed
}

// The quickest checks come first.
pub fn flaw_in(number: Number, drafted: Draft) -> Flaw? {
  (street, toss) = (drafted.street, drafted.recipe.toss)
  if not is_tidy(street) { return :untidy }
  way = way_across(drafted) else return :misses
  if not is_lively(number, street, way) { return :dull }
  if not way.all(jump => is_forgiving(street, toss, jump)) { return :fiddly }
  if has_sure_way(street, Toss {}) { return :needs_no_aim }
  if not is_shortest(street, toss, way) { return :has_a_shortcut }
  if not neighbors_of(toss).all(near => has_sure_way(street, near)) { return :too_hard_to_find }
  if has_more_answers(street, most_answers(number)) { :too_easy_to_find } else { none }
}

// The recipe's jumps, if they end on the plate with every spice.
fn way_across(drafted: Draft) -> List<Jump>? {
  var way = List<Jump>(), from = Start.wok
  for index, time in drafted.recipe.times {
    flight = jump_from(from, drafted.street, drafted.recipe.toss, time)
    way.push(Jump { from, flight })
    is_last = index == drafted.recipe.times.size - 1
    if flight.ending != (if is_last { :served } else { :caught(index) }) { return none }
    from = :tray(index)
  }

  gathered = way.flat_map(jump => spices_of(drafted.street, jump.flight))
  if Spice.all.all(spice => gathered.has(spice)) { way } else { none }
}

fn spices_of(street: Street, flight: Flight) -> List<Spice> {
  street.garnishes.filter(garnish => flight.gathers(garnish)).map(garnish => garnish.spice)
}

// It does what its theme asks, has some lanterns, and doesn't lean on one or two carriers.
fn is_lively(number: Number, street: Street, way: [Jump]) -> Bool {
  kinds = Set.of(street.trays.map(tray => tray.carrier)).size
  kinds >= min(way.size - 1, 4)
    and street.lanterns.size >= (way.size + 2) / 4
    and way.any(jump => jump.does(theme_of(number).feat, street))
}

fn Jump.does(self, feat: Feat, street: Street) -> Bool {
  arc = @flight.arc
  passed = street.lanterns.filter(lanterns => arc.from.x < lanterns.bottom.x < @flight.end().x)
  match feat {
    :rides(carrier) => @from is :tray(index) and street.trays[index].carrier == carrier
    :folds_backward => arc.velocity.x < 0
    :goes_over | :goes_under => passed.any(lanterns => {
      height = arc.at((lanterns.bottom.x - arc.from.x) / arc.velocity.x).y
      (height > lanterns.bottom.y) == (feat is :goes_over)
    })
  }
}

fn is_forgiving(street: Street, toss: Toss, jump: Jump) -> Bool {
  spices = spices_of(street, jump.flight)
  for slip in -leeway..=leeway {
    flight = jump_from(jump.from, street, toss, jump.flight.arc.start + slip)
    if flight.ending != jump.flight.ending { return false }
    if slip.abs() <= sure_ticks / 2 and spices_of(street, flight) != spices { return false }
  }

  true
}

// Every jump of a shortest sure way is gold.
fn is_shortest(street: Street, toss: Toss, way: [Jump]) -> Bool {
  var survey = Survey(street, toss)
  while not survey.is_complete() { survey.extend() }
  survey.fewest_jumps(:wok) == way.size
}

fn neighbors_of(toss: Toss) -> List<Toss> {
  [(-1, 0), (1, 0), (0, -1), (0, 1)].map(
    ((reach, height)) => Toss.nearest(toss.reach + reach, toss.height + height)
  )
}

fn has_more_answers(street: Street, most: Int) -> Bool {
  var answers = 0
  for reach in 2..notches by 3 {
    for height in 2..notches by 3 {
      if has_sure_way(street, Toss { reach, height }) { answers += 1 }
      if answers > most { return true }
    }
  }

  false
}
