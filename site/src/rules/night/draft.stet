// Builds a street round the cook's way across it. The toss and the jumps come first, and each tray
// is then put where a jump comes down. Most drafts are no good, which is for inspection.stet to
// say.
//
// Any change here changes the streets that people have records on.
import random { Rng }
import ./brief { Band, Number, jumps_for, theme_of }
import ../flight { Age, Arc, gravity }
import ../recipe { Recipe }
import ../space { Vector, pixel, pixels }
import ../street { Garnish, Lanterns, Spice, Street, lantern_size }
import ../toss { Toss }
import ../traffic { Carrier, Lap, Tray, braking }

pub data Draft { street: Street, recipe: Recipe }

// The heights, in pixels, at which a tray's home looks right for whatever holds it up.
table levels_for(carrier: Carrier) -> (Int, Int) {
  :bystander => (190, 450)
  :tuk_tuk   => (190, 235)
  :bicycle   => (172, 190)
  :bus       => (235, 280)
  :skytrain  => (470, 560)
  :hoist     => (190, 300)
}

const plate_levels = (250, 580)

// A terrace that's this high has room for a bicycle's rider to pass under it.
const raised_plate_levels = (335, 400)

// No lantern hangs low enough for the roof of a bus to brush it.
const lowest_lantern = 250 * pixel

// The least time that the cook spends on a tray.
const breather = 40

// A jump, and its age when it comes down.
data Leg { arc: Arc, ticks: Age }

data Builder {
  dice: Rng,
  toss: Toss,

  // The traffic keeps to one beat, so a missed chance is soon back.
  lap: Lap,
  trays: List<Tray> = [],
  legs: List<Leg> = [],
}

// This is none if the dice asked for something that's out of the toss's reach.
pub fn draft(number: Number, seed: Int) -> Draft? {
  var dice = random.stream(seed, number)
  (theme, jumps) = (theme_of(number), jumps_for(number))
  folds = theme.feat is :folds_backward
  toss = Toss { reach: notch_in(theme.reach, edit dice), height: notch_in(theme.height, edit dice) }
  lap: Lap = if folds { 240 } else { [192, 240, 240, 320][dice.below(4)] }

  var arc = Arc.from_wok(toss, roll(edit dice, 60, 200))
  var builder = Builder { dice, toss, lap }
  for jump in 1..jumps {
    arc = try (if folds and jump == jumps - 1 {
      builder.add_fold(arc)
    } else {
      builder.add_ride(arc)
    })
  }

  plate = try builder.add_plate(arc, if folds { raised_plate_levels } else { plate_levels })
  street = Street {
    plate,
    lanterns: builder.lanterns() + (if folds { [screen_for(plate)][..] } else { [] }),
    garnishes: builder.garnishes(),
    trays: builder.trays,
  }

  Draft { street, recipe: Recipe { toss, times: builder.legs.map(leg => Int(leg.arc.start)) } }
}

// Catches the arc with a new tray, and returns the jump onward from that.
fn Builder.add_ride(edit self, arc: Arc) -> Arc? {
  // Only pot lids come two in a row, like stepping stones.
  last = @trays.last()?.carrier
  choices = Carrier.all.filter(
    carrier => levels_for(carrier).0 < highest_landing(arc)
      and (carrier != last or carrier is :bystander)
  )
  if choices.is_empty() { return none }
  tray = try @add_tray(arc, choices[@dice.below(choices.size)], @lap)

  // The cook goes at full speed, shortly before the tray slows down to turn.
  turn = near_end(tray) + tray.lap / 2
  @jump_off(tray, turn - braking - roll(edit @dice, 10, 28))
}

// Catches it with a bicycle, and returns the backward jump from just after that has turned.
fn Builder.add_fold(edit self, arc: Arc) -> Arc? {
  bicycle = try @add_tray(arc, :bicycle, 480)

  // Its route is long, so a second one halves the wait.
  @trays.push(Tray { ..bicycle, lead: (bicycle.lead + 240) % 480 })
  @jump_off(bicycle, braking + roll(edit @dice, 16, 40))
}

// The tray meets the arc at about the time when it turns at its near end.
fn Builder.add_tray(edit self, arc: Arc, carrier: Carrier, lap: Lap) -> Tray? {
  unplaced = Tray { carrier, home: pixels(0, try @level_under(arc, levels_for(carrier))), lap }
  phase = near_end(unplaced) + roll(edit @dice, -30, 30)
  meeting = unplaced.at(phase)
  leg = try descend(arc, meeting.y)
  @legs.push(leg)

  x = (arc.at(leg.ticks).x - meeting.x) / pixel + @off_center()
  lead = (phase - arc.start - leg.ticks).floor_mod(lap)
  tray = Tray { carrier, home: Vector { x: x * pixel, y: unplaced.home.y }, lap, lead }
  @trays.push(tray)
  tray
}

fn Builder.add_plate(edit self, arc: Arc, levels: (Int, Int)) -> Vector? {
  level = try @level_under(arc, levels)
  leg = try descend(arc, level * pixel)
  @legs.push(leg)
  pixels(arc.at(leg.ticks).x / pixel + @off_center(), level)
}

// The first jump from that phase of the tray's lap, once its rider has had a breather.
fn Builder.jump_off(self, tray: Tray, phase: Int) -> Arc {
  last = @legs[@legs.size - 1]
  ready = last.arc.start + last.ticks + breather
  wait = if tray.carrier is :bystander {
    0
  } else {
    (phase - tray.phase(ready)).floor_mod(tray.lap)
  }

  start = ready + wait
  Arc { from: tray.at(start), velocity: @toss.velocity().plus(tray.motion(start)), start }
}

// A landing near the rim leaves little room for a longer toss, or for a shorter one.
fn Builder.off_center(edit self) -> Int { roll(edit @dice, -32, 32) }

// Half of these are nearly as high as they can be, so that a lower toss falls short.
fn Builder.level_under(edit self, arc: Arc, levels: (Int, Int)) -> Int? {
  (least, most) = (levels.0, min(levels.1, highest_landing(arc)))
  if most < least { return none }
  roll(edit @dice, if @dice.below(2) == 0 { least } else { max(least, most - 15) }, most)
}

// Some of the forward jumps just miss a string of lanterns, at the top of their arc.
fn Builder.lanterns(edit self) -> List<Lanterns> {
  var strings = List<Lanterns>()
  for leg in copy @legs {
    if leg.arc.velocity.x <= 0 { continue }
    peak = rounded(leg.arc.at(rising_ticks(leg.arc)))
    gap = roll(edit @dice, 16, 34) * pixel
    match @dice.below(5) {
      0 => strings.push(Lanterns {
        bottom: peak.plus(Vector { y: gap }),
        count: u8(roll(edit @dice, 3, 5)),
      })
      1 => {
        count = min((peak.y - gap - lowest_lantern) / lantern_size, 7)
        bottom = peak.minus(Vector { y: gap + count * lantern_size })
        if count >= 2 { strings.push(Lanterns { bottom, count: u8(count) }) }
      }
      else => continue
    }
  }

  strings
}

// These leave no way to the plate but under them, and then backward.
fn screen_for(plate: Vector) -> Lanterns {
  Lanterns { bottom: Vector { x: plate.x - 90 * pixel, y: lowest_lantern + 5 * pixel }, count: 7 }
}

// Each third of the way has a spice, near the top of one of its jumps.
fn Builder.garnishes(edit self) -> List<Garnish> {
  Spice.all.map(spice => {
    (first, end) = (Int(spice) * @legs.size / 3, (Int(spice) + 1) * @legs.size / 3)
    arc = copy @legs[roll(edit @dice, first, end - 1)].arc
    Garnish { spice, at: rounded(arc.at(rising_ticks(arc) + roll(edit @dice, -22, 22))) }
  })
}

// The phase at which a tray is nearest to the wok, or at its lowest.
fn near_end(tray: Tray) -> Int {
  if tray.carrier.cruise.x < 0 { tray.lap / 2 } else { 0 }
}

fn rising_ticks(arc: Arc) -> Age { arc.velocity.y / gravity }

// In pixels. An arc has to clear a dish by a little, to be seen to come down on it.
fn highest_landing(arc: Arc) -> Int { arc.at(rising_ticks(arc)).y / pixel - 18 }

fn descend(arc: Arc, level: Int) -> Leg? {
  var ticks = rising_ticks(arc)
  if arc.at(ticks).y <= level { return none }
  while arc.at(ticks).y > level { ticks += 1 }
  Leg { arc, ticks }
}

fn rounded(place: Vector) -> Vector { pixels(place.x / pixel, place.y / pixel) }

fn notch_in(band: Band, edit dice: Rng) -> Int { roll(edit dice, band.least, band.most) }

// Of the generator's calls, `below` is one that's promised never to change.
fn roll(edit dice: Rng, least: Int, most: Int) -> Int { least + dice.below(most - least + 1) }
