// A game as it's shown. This turns seconds into ticks, and keeps what only matters to the eye.
import math { pi }
import ./art/camera { Camera }
import ./art/outlook { Outlook }
import ./art/point { Point, point_of }
import ./rules/crossing { Crossing }
import ./rules/game { Game, Place, return_ticks }
import ./rules/menu { Order }
import ./rules/space { pixel, ticks_per_second }
import ./rules/street { wok }
import ./rules/toss { Toss }

// From whatever the morning glory is sitting on to its middle.
const seat = Point(0.0, -16.0)

const opening_ticks = 130

// A gliding camera trails its goal by about this many seconds.
const camera_lag = 1.0 / 3.0

// After this many seconds on a tray, all of its outlook is on the screen.
const settling_time = 0.9

// How fast the street runs while a jump would lead nearer to the plate.
const gentle_pace = 0.55

const ticks_per_footprint = 3
const ticks_per_chime = 12
const longest_path = 240

// Something to be heard. A glint's height is in pixels, so the tune rises and falls with the jump.
pub type Cue = leap | glint(height: Int) | landing | spice | fall | supper

pub data Footprint { point: Point, time: Int }

pub type Scene {
  pub readonly crossing: Crossing,

  // How much of the next tick has gone by. Things are drawn that far on, so they move smoothly.
  pub readonly lag: F64 = 0.0,
  pub readonly camera: Camera = Camera {},

  // Where the morning glory has flown since it left the wok.
  pub readonly path: List<Footprint> = [],

  pace: F64 = 1.0,
  cues: List<Cue> = [],

  // The outlook is of the tray that the last jump lands on. The seconds are real ones, which don't
  // slow down for gold.
  outlook: Outlook = Outlook {},
  seconds_riding: F64 = 0.0,

  // When the morning glory came to its present place, and how far off center it landed.
  arrival: Int = 0,
  landing_offset: Point = Point {},
}

pub fn Scene.new(order: Order) -> Scene { Scene { crossing: Crossing(order) } }

pub fn Scene.order(self) -> Order { @crossing.order }
pub fn Scene.game(self) -> read Game { @crossing.game }

pub fn Scene.aim(edit self, toss: Toss) {
  claim @game().toss == (if @game().place is :in_wok { toss } else { old @game().toss })
  claim @game().place == old @game().place and @game().time == old @game().time

  @crossing.aim(toss)
}

pub fn Scene.go(edit self) {
  // The jump is the one on the screen, however much of the next tick has gone by.
  claim match (old @game()).preview() {
    some(flight) => @game().place == :flying(flight)
    none => @game().place == old @game().place
  }

  claim @game().toss == old @game().toss and @game().time == old @game().time

  before = @game().place
  @crossing.go()
  @note_move(before)
}

pub fn Scene.give_up(edit self) {
  claim @game().toss == old @game().toss
  claim if old @game().place is :riding(_) {
    @game().place is :returning(_, _)
  } else {
    @game().place == old @game().place
  }

  before = @game().place
  @crossing.give_up()
  @note_move(before)
}

pub fn Scene.advance(edit self, seconds: F64) {
  // Only the player chooses when to go, and what the toss is.
  claim @game().toss == old @game().toss
  claim if old @game().place is :in_wok | :riding(_) | :on_plate {
    @game().place == old @game().place
  }

  claim if @game().place is :flying(_) { @game().place == old @game().place }

  // However many ticks a frame holds, a jump that lands during it stays where it landed.
  claim if old @game().place is :flying(flight) and @game().place != old @game().place {
    match flight.ending {
      :caught(index) => @game().place == :riding(index)
      :served => @game().place == :on_plate
      :bumped | :fell => @game().place is :returning(_, _) | :in_wok
    }
  }

  wanted_pace = if @game().place is :riding(_) and @crossing.prospect() == :golden {
    gentle_pace
  } else {
    1.0
  }

  @pace += (wanted_pace - @pace) * min(seconds * 12.0, 1.0)
  @lag += seconds * @pace * F64(ticks_per_second)
  while @lag >= 1.0 {
    @lag -= 1.0
    @tick()
  }
}

// What has happened since this was last called.
pub fn Scene.take_cues(edit self) -> List<Cue> { replace(edit @cues, []) }

pub fn Scene.move_camera(edit self, seconds: F64, screen: Point, shows_all: Bool = false) {
  // A street opens with a look at all of it, so that the player knows where the plate is.
  is_opening = @game().place is :in_wok and @game().time < opening_ticks
  goal = if shows_all or is_opening {
    Camera.on_all(@game().street, screen)
  } else {
    Camera.on(@game().street, screen, @focus())
  }

  (street, hero, is_riding) = (@game().street, @hero_point(), @game().place is :riding(_))
  outlook = if is_riding { @outlook } else { Outlook {} }
  glided = @camera.toward(goal.keeping(street, hero, outlook), 1.0 - (-seconds / camera_lag).exp())

  // A glide never catches up with something that moves, so what has to be seen also pushes the
  // camera along. The outlook does that by degrees, so that a landing doesn't jolt it.
  @seconds_riding = if is_riding { @seconds_riding + seconds } else { 0.0 }
  unsettled = max(1.0 - @seconds_riding / settling_time, 0.0)
  @camera = glided.keeping(street, hero, outlook.scaled(1.0 - unsettled * unsettled))
}

pub fn Scene.tray_point(self, index: Int) -> Point {
  tray = @game().street.trays[index]
  point_of(tray.at(@game().time)).toward(point_of(tray.at(@game().time + 1)), @lag)
}

// The time in ticks, for things that sway and flicker.
pub fn Scene.clock(self) -> F64 { F64(@game().time) + @lag }

pub fn Scene.ticks_in_place(self) -> F64 { @clock() - F64(@arrival) }

// Where the middle of the morning glory is drawn.
pub fn Scene.hero_point(self) -> Point {
  age = @ticks_in_place()
  sliding = seat + @landing_offset * (-age / 4.0).exp()
  match @game().place {
    :flying(flight) => {
      next = flight.arc.at(@game().time + 1 - flight.arc.start)
      point_of(@game().position()).toward(point_of(next), @lag)
    }
    :returning(from, _) => way_home(point_of(from), age)
    :riding(index) => @tray_point(index) + sliding
    :in_wok | :on_plate => point_of(@game().position()) + sliding
  }
}

fn way_home(from: Point, age: F64) -> Point {
  angle = pi * min(age / F64(return_ticks), 1.0)
  from.toward(point_of(wok) + seat, (1.0 - angle.cos()) / 2.0) - Point(0.0, 190.0 * angle.sin())
}

// The camera looks along the next jump, so that there's time to see where it leads.
fn Scene.focus(self) -> Point {
  hero = @hero_point()
  ahead = match @game().place {
    :flying(flight) => point_of(flight.end()).toward(hero, 0.4).x
    :returning(from, _) =>
      way_home(point_of(from), @ticks_in_place() + camera_lag * F64(ticks_per_second)).x
    :on_plate => hero.x + 140.0
    else => @game().preview().map(flight => point_of(flight.arc.at(40)).x) else hero.x
  }

  Point(ahead + 70.0, hero.y)
}

fn Scene.tick(edit self) {
  (before, spices) = (@game().place, @game().seasoning.size)
  @crossing.tick()
  if @game().seasoning.size > spices { @cues.push(:spice) }
  @note_move(before)
  if @next_ride() is some(tray) { @outlook.extend(@crossing.survey, tray) }
  if @game().place is :in_wok { @path.clear() }
  if @game().place is :flying(_) { @leave_trace() }
}

// The tray that the morning glory is on, or is about to land on.
fn Scene.next_ride(self) -> Int? {
  match @game().place {
    :riding(tray) => tray
    :flying(flight) if flight.ending is :caught(tray) => tray
    else => none
  }
}

fn Scene.leave_trace(edit self) {
  if @game().time % ticks_per_chime == 0 { @cues.push(:glint(@game().position().y / pixel)) }
  if @game().time % ticks_per_footprint == 0 {
    if @path.size == longest_path { @path.remove(0) }
    @path.push(Footprint { point: point_of(@game().position()), time: @game().time })
  }
}

fn Scene.note_move(edit self, before: Place) {
  if @game().place == before { return }

  if @game().place is :flying(_) { @outlook = Outlook {} }
  @arrival = @game().time
  @landing_offset = match before {
    :flying(flight) => point_of(flight.end().minus(@game().position()))
    else => Point {}
  }

  match @game().place {
    :flying(_) => @cues.push(:leap)
    :riding(_) | :in_wok => @cues.push(:landing)
    :returning(_, _) => @cues.push(:fall)
    :on_plate => @cues.push(:supper)
  }
}
