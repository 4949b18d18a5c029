// The page's state, and everything that the player can do to it.
import storage
import ./art/point { Point }
import ./rules/menu { Order, recipe_for }
import ./rules/next_street
import ./rules/progress { Progress }
import ./rules/saved_text
import ./rules/toss { Toss }
import ./scene { Scene }
import ./sound

// How far the pointer is dragged to change the aim by a notch.
const drag_per_notch = 6.0

// A press that moves less than this is a tap.
const tap_slack = 8.0

// A press on the street that began in the wok. It aims if it moves, and tosses if it doesn't.
data Press { pointer: Int, from: Point, toss: Toss, has_moved: Bool = false }

// The catch is left on the screen for this many ticks before the diner speaks.
const serving_ticks = 50.0

pub type Panel = streets | help

live saved = storage.slot("progress", Progress {}, from_text: saved_text.parse)
pub live progress = @saved.value

pub var scene = Scene(next_street.first_waiting(@progress) else Order.evening(:bus_stop_lane))
pub var panel: Panel? = none
pub var shows_all = false
var press: Press? = none

pub live is_in_wok = @scene.game().place is :in_wok
pub live is_riding = @scene.game().place is :riding(_)
pub live is_served = @scene.game().place is :on_plate and @scene.ticks_in_place() > serving_ticks

pub fn advance(seconds: F64, screen: Point) {
  // The street waits while a dialog covers it.
  if @panel is none { @scene.advance(seconds) }
  @scene.move_camera(seconds, screen, shows_all: @shows_all)
  for cue in @scene.take_cues() {
    if cue == :supper { record_supper() }
    sound.play(cue)
  }
}

fn record_supper() {
  (order, spices) = (@scene.order(), @scene.game().seasoning.size)
  @saved.change(it => it.record(order, spices))
}

pub fn load(carried: Progress) { @saved.change(it => it.merge(carried)) }

pub fn visit(order: Order) {
  @scene = Scene(order)
  @panel = none
  @press = none
}

pub fn cook_again() {
  toss = @scene.game().toss
  visit(@scene.order())
  aim(toss)
}

pub fn open(wanted: Panel) {
  @panel = wanted
  @press = none
}

pub fn close_panel() { @panel = none }
pub fn toggle_view() { @shows_all = not @shows_all }

pub fn aim(toss: Toss) { @scene.aim(toss) }
pub fn ask_cook() { aim(recipe_for(@scene.order()).toss) }

pub fn nudge(reach: Int, height: Int) {
  toss = @scene.game().toss
  aim(Toss.nearest(toss.reach + reach, toss.height + height))
}

pub fn go() {
  @press = none
  @scene.go()
  sound.wake()
}

pub fn give_up() { @scene.give_up() }

pub fn begin_press(pointer: Int, at: Point) {
  // A second finger that brushes the screen doesn't interrupt the one that's aiming.
  if @press is some(held) and held.pointer != pointer { return }
  if @is_in_wok {
    @press = Press { pointer, from: at, toss: @scene.game().toss }
  } else {
    go()
  }
}

pub fn move_press(pointer: Int, to: Point) {
  held = press_by(pointer) else return
  moved = to - held.from
  if not held.has_moved and moved.x.hypot(moved.y) < tap_slack { return }

  @press = Press { ..held, has_moved: true }
  aim(Toss.nearest(held.toss.reach + notches_in(moved.x), held.toss.height - notches_in(moved.y)))
}

pub fn end_press(pointer: Int) {
  held = press_by(pointer) else return
  @press = none
  if not held.has_moved { go() }
}

pub fn cancel_press(pointer: Int) {
  if press_by(pointer) is not none { @press = none }
}

fn press_by(pointer: Int) -> Press? {
  if @press?.pointer == pointer { @press } else { none }
}

fn notches_in(distance: F64) -> Int { (distance / drag_per_notch).round().to_int_clamped(-99, 99) }
