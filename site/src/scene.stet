// A game as it's shown. This turns seconds into ticks, and keeps what only matters to the eye.
import ./art/camera { Camera, Rig }
import ./art/point { Point, point_of }
import ./rules/crossing { Crossing }
import ./rules/game { Game, Place }
import ./rules/menu { Order }
import ./rules/space { pixel, ticks_per_second }
import ./rules/toss { Toss }
import ./scene/pose { Arrival, Pose, tray_point }

// How fast the street runs while a jump would lead nearer to the plate.
const gentle_pace = 0.55

const ticks_per_footprint = 3
const ticks_per_chime = 12
const longest_path = 240

// Something to be heard. A glint's height is in pixels, so the tune rises and falls with the jump.
pub type Cue = leap | glint(height: Int) | landing | spice | fall | supper

pub data Footprint { point: Point, time: Int }

pub type Scene {
  pub readonly crossing: Crossing,

  // How much of the next tick has gone by. Things are drawn that far on, so they move smoothly.
  pub readonly lag: F64 = 0.0,
  rig: Rig = Rig(),

  // Where the morning glory has flown since it left the wok.
  pub readonly path: List<Footprint> = [],

  pace: F64 = 1.0,
  cues: List<Cue> = [],

  arrival: Arrival = Arrival {},
}

pub fn Scene.new(order: Order) -> Scene { Scene { crossing: Crossing(order) } }

pub fn Scene.order(self) -> Order { @crossing.order }
pub fn Scene.game(self) -> read Game { @crossing.game }
pub fn Scene.camera(self) -> Camera { @rig.camera }

pub fn Scene.aim(edit self, toss: Toss) {
  claim @game().toss == (if @game().place is :in_wok { toss } else { old @game().toss })
  claim @game().place == old @game().place and @game().time == old @game().time

  @crossing.aim(toss)
}

pub fn Scene.go(edit self) {
  // The jump is the one on the screen, however much of the next tick has gone by.
  claim match (old @game()).preview() {
    some(flight) => @game().place == :flying(flight)
    none => @game().place == old @game().place
  }

  claim @game().toss == old @game().toss and @game().time == old @game().time

  before = @game().place
  @crossing.go()
  @note_move(before)
}

pub fn Scene.give_up(edit self) {
  claim @game().toss == old @game().toss
  claim if old @game().place is :riding(_) {
    @game().place is :returning(_, _)
  } else {
    @game().place == old @game().place
  }

  before = @game().place
  @crossing.give_up()
  @note_move(before)
}

pub fn Scene.advance(edit self, seconds: F64) {
  // Only the player chooses when to go, and what the toss is.
  claim @game().toss == old @game().toss
  claim if old @game().place is :in_wok | :riding(_) | :on_plate {
    @game().place == old @game().place
  }

  claim if @game().place is :flying(_) { @game().place == old @game().place }

  // However many ticks a frame holds, a jump that lands during it stays where it landed.
  claim if old @game().place is :flying(flight) and @game().place != old @game().place {
    match flight.ending {
      :caught(index) => @game().place == :riding(index)
      :served => @game().place == :on_plate
      :bumped | :fell => @game().place is :returning(_, _) | :in_wok
    }
  }

  wanted_pace = if @game().place is :riding(_) and @crossing.prospect() == :golden {
    gentle_pace
  } else {
    1.0
  }

  @pace += (wanted_pace - @pace) * min(seconds * 12.0, 1.0)
  @lag += seconds * @pace * F64(ticks_per_second)
  while @lag >= 1.0 {
    @lag -= 1.0
    @tick()
  }
}

// What has happened since this was last called.
pub fn Scene.take_cues(edit self) -> List<Cue> { replace(edit @cues, []) }

pub fn Scene.move_camera(edit self, seconds: F64, screen: Point, shows_all: Bool = false) {
  @rig.follow(@game(), @pose(), seconds, screen, shows_all)
}

// The time in ticks, for things that sway and flicker.
pub fn Scene.clock(self) -> F64 { F64(@game().time) + @lag }

pub fn Scene.ticks_in_place(self) -> F64 { @arrival.age(@game(), @lag) }
pub fn Scene.hero_point(self) -> Point { @pose().point }
pub fn Scene.tray_point(self, index: Int) -> Point { tray_point(@game(), index, @lag) }

fn Scene.pose(self) -> Pose { Pose(@game(), @arrival, @lag) }

fn Scene.tick(edit self) {
  (before, spices) = (@game().place, @game().seasoning.size)
  @crossing.tick()
  if @game().seasoning.size > spices { @cues.push(:spice) }
  @note_move(before)
  @rig.look_ahead(@crossing)
  if @game().place is :in_wok { @path.clear() }
  if @game().place is :flying(_) { @leave_trace() }
}

fn Scene.leave_trace(edit self) {
  if @game().time % ticks_per_chime == 0 { @cues.push(:glint(@game().position().y / pixel)) }
  if @game().time % ticks_per_footprint == 0 {
    if @path.size == longest_path { @path.remove(0) }
    @path.push(Footprint { point: point_of(@game().position()), time: @game().time })
  }
}

fn Scene.note_move(edit self, before: Place) {
  if @game().place == before { return }

  if @game().place is :flying(_) { @rig.forget_ride() }
  @arrival = Arrival.from(before, @game())

  match @game().place {
    :flying(_) => @cues.push(:leap)
    :riding(_) | :in_wok => @cues.push(:landing)
    :returning(_, _) => @cues.push(:fall)
    :on_plate => @cues.push(:supper)
  }
}
