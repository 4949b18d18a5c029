// A crossing as it's seen and heard. The rules decide what happens, and this tells each of its
// other parts when something has.
import ./art/camera { Camera, Rig }
import ./art/point { Point }
import ./rules/crossing { Crossing }
import ./rules/game { Game, Place }
import ./rules/menu { Order }
import ./rules/toss { Toss }
import ./scene/cues { Cue, Cues }
import ./scene/pace { Pace }
import ./scene/pose { Arrival, Pose, tray_point }
import ./scene/trail { Trail }

pub type Scene {
  pub readonly crossing: Crossing,
  pub readonly pace: Pace = Pace(),
  pub readonly trail: Trail = Trail(),
  arrival: Arrival = Arrival {},
  rig: Rig = Rig(),
  cues: Cues = Cues(),
}

pub fn Scene.new(order: Order) -> Scene { Scene { crossing: Crossing(order) } }

pub fn Scene.order(self) -> Order { @crossing.order }
pub fn Scene.game(self) -> read Game { @crossing.game }
pub fn Scene.camera(self) -> Camera { @rig.camera }

pub fn Scene.aim(edit self, toss: Toss) {
  claim @game().toss == (if @game().place is :in_wok { toss } else { old @game().toss })
  claim @game().place == old @game().place and @game().time == old @game().time

  @crossing.aim(toss)
}

pub fn Scene.go(edit self) {
  // The jump is the one on the screen, however much of the next tick has gone by.
  claim match (old @game()).preview() {
    some(flight) => @game().place == :flying(flight)
    none => @game().place == old @game().place
  }

  claim @game().toss == old @game().toss and @game().time == old @game().time

  before = @game().place
  @crossing.go()
  @note_move(before)
}

pub fn Scene.give_up(edit self) {
  claim @game().toss == old @game().toss
  claim if old @game().place is :riding(_) {
    @game().place is :returning(_, _)
  } else {
    @game().place == old @game().place
  }

  before = @game().place
  @crossing.give_up()
  @note_move(before)
}

pub fn Scene.advance(edit self, seconds: F64) {
  // Only the player chooses when to go, and what the toss is.
  claim @game().toss == old @game().toss
  claim if old @game().place is :in_wok | :riding(_) | :on_plate {
    @game().place == old @game().place
  }

  claim if @game().place is :flying(_) { @game().place == old @game().place }

  // However many ticks a frame holds, a jump that lands during it stays where it landed.
  claim if old @game().place is :flying(flight) and @game().place != old @game().place {
    match flight.ending {
      :caught(index) => @game().place == :riding(index)
      :served => @game().place == :on_plate
      :bumped | :fell => @game().place is :returning(_, _) | :in_wok
    }
  }

  is_gentle = @game().place is :riding(_) and @crossing.prospect() == :golden
  ticks_due = @pace.advance(seconds, is_gentle)
  for _ in 0..ticks_due {
    invariant if old @game().place is :in_wok | :riding(_) | :on_plate {
      @game().place == old @game().place
    }

    @tick()
  }
}

pub fn Scene.move_camera(edit self, seconds: F64, screen: Point, shows_all: Bool = false) {
  @rig.follow(@game(), @pose(), seconds, screen, shows_all)
}

// What has happened since this was last called.
pub fn Scene.take_cues(edit self) -> List<Cue> { @cues.take_all() }

// The time in ticks, for things that sway and flicker.
pub fn Scene.clock(self) -> F64 { F64(@game().time) + @pace.lag }

pub fn Scene.ticks_in_place(self) -> F64 { @arrival.age(@game(), @pace.lag) }
pub fn Scene.hero_point(self) -> Point { @pose().point }
pub fn Scene.tray_point(self, index: Int) -> Point { tray_point(@game(), index, @pace.lag) }

fn Scene.pose(self) -> Pose { Pose(@game(), @arrival, @pace.lag) }

fn Scene.tick(edit self) {
  (before, spices) = (@game().place, @game().seasoning.size)
  @crossing.tick()
  if @game().seasoning.size > spices { @cues.note_spice() }
  @note_move(before)
  @rig.look_ahead(@crossing)
  @trail.note_tick(@game())
  @cues.note_tick(@game())
}

fn Scene.note_move(edit self, before: Place) {
  if @game().place == before { return }

  if @game().place is :flying(_) { @rig.forget_ride() }
  @arrival = Arrival.from(before, @game())
  @cues.note_move(@game().place)
}
