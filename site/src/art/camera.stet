// Which part of the street is on the screen. A Camera is one view, and a Rig steers it from frame
// to frame.
import ./outlook { Outlook }
import ./point { Point, in_pixels, point_of }
import ../rules/crossing { Crossing }
import ../rules/game { Game }
import ../rules/space { ticks_per_second }
import ../rules/street { Street }
import ../scene/pose { Pose, way_home }

// However narrow the screen is, it shows this much of the street.
const least_width = 760.0
const least_height = 700.0

// The room that's left round anything that has to be on the screen.
const margin = 55.0

// In the shortest window, the sign covers about this much of the view.
const sign_share = 0.26

// A view that's taller than this gives a share of the rest to the pavement, and more to the sky.
const tall_view = 950.0
const pavement_share = 0.35

// A street opens with a look at all of it, so that the player knows where the plate is.
const opening_ticks = 130

// A gliding camera trails its goal by about this many seconds.
const camera_lag = 1.0 / 3.0

// After this many seconds on a tray, all of its outlook is on the screen.
const settling_time = 0.9

// `screen` is the canvas's size, and `scale` is how many of its pixels each of the street's takes.
pub data Camera { screen: Point = Point(1.0, 1.0), middle: F64 = 0.0, scale: F64 = 1.0 }

// Centers on `focus`, as nearly as it can without looking past the ends of the street.
pub fn Camera.on(street: Street, screen: Point, focus: Point) -> Camera {
  height = max(height_of(street), 70.0 - focus.y)
  scale = min(screen.x / least_width, screen.y / height)
  half = min(screen.x / scale, length_of(street)) / 2.0
  Camera { screen, middle: focus.x.clamp(half, length_of(street) - half), scale }
}

fn Camera.on_all(street: Street, screen: Point) -> Camera {
  scale = min(screen.x / length_of(street), screen.y / height_of(street))
  Camera { screen, middle: length_of(street) / 2.0, scale }
}

// Glides part of the way to another view. If the screen has changed size, it goes straight there.
fn Camera.toward(self, goal: Camera, share: F64) -> Camera {
  if @screen != goal.screen { return goal }
  middle = @middle + (goal.middle - @middle) * share
  Camera { ..self, middle, scale: @scale + (goal.scale - @scale) * share }
}

// The nearest view that shows the morning glory, and as much of its outlook as is in the street.
// It only pulls back if sliding along wouldn't do.
fn Camera.keeping(self, street: Street, hero: Point, outlook: Outlook) -> Camera {
  width = outlook.behind + outlook.ahead + 2.0 * margin
  scale = min(@scale, min(@screen.x / width, @screen.y / height_to_show(margin - hero.y)))
  left = min(hero.x - margin, max(hero.x - outlook.behind - margin, 0.0))
  right = max(hero.x + margin, min(hero.x + outlook.ahead + margin, length_of(street)))
  half = @screen.x / scale / 2.0
  Camera { ..self, middle: min(max(@middle, right - half), left + half), scale }
}

pub fn Camera.width(self) -> F64 { @screen.x / @scale }
pub fn Camera.height(self) -> F64 { @screen.y / @scale }
pub fn Camera.left(self) -> F64 { @middle - @width() / 2.0 }
pub fn Camera.top(self) -> F64 { @bottom() - @height() }
pub fn Camera.bottom(self) -> F64 { max(0.0, (@height() - tall_view) * pavement_share) }

// How tall a view has to be for its top to be this far above the ground.
fn height_to_show(altitude: F64) -> F64 {
  max(altitude, tall_view + (altitude - tall_view) / (1.0 - pavement_share))
}

// The restaurant takes up the room beyond the plate.
fn length_of(street: Street) -> F64 { in_pixels(street.plate.x) + 340.0 }

// The view has room for whatever hangs highest, and for the sign above the highest landing.
fn height_of(street: Street) -> F64 {
  hangings = street.garnishes.map(garnish => garnish.at.y)
    + street.lanterns.map(lanterns => lanterns.bottom.y)
  (highest, plate) = (in_pixels(hangings.max() else 0), in_pixels(street.plate.y))
  rider = in_pixels(street.trays.map(tray => tray.far_end().y).max() else 0) + margin
  under_sign = height_to_show(max(rider, plate + 20.0) / (1.0 - sign_share))
  max(max(least_height, under_sign), max(highest + 110.0, plate + 200.0))
}

pub type Rig {
  pub readonly camera: Camera = Camera {},

  // The outlook is of the tray that the last jump lands on. The seconds are real ones, which don't
  // slow down for gold.
  outlook: Outlook = Outlook {},
  seconds_riding: F64 = 0.0,
}

pub fn Rig.new() -> Rig { Rig {} }

// A jump has begun, so the last tray's outlook is no longer wanted.
pub fn Rig.forget_ride(edit self) { @outlook = Outlook {} }

// Works out a little more of the outlook, for the tray that's being ridden or is about to be.
pub fn Rig.look_ahead(edit self, crossing: Crossing) {
  match crossing.game.place {
    :riding(tray) => @outlook.extend(crossing.survey, tray)
    :flying(flight) if flight.ending is :caught(tray) => @outlook.extend(crossing.survey, tray)
    else => return
  }
}

// Moves the camera on by a frame.
pub fn Rig.follow(edit self, game: Game, hero: Pose, seconds: F64, screen: Point, shows_all: Bool) {
  street = game.street
  is_opening = game.place is :in_wok and game.time < opening_ticks
  goal = if shows_all or is_opening {
    Camera.on_all(street, screen)
  } else {
    Camera.on(street, screen, focus_of(game, hero))
  }

  is_riding = game.place is :riding(_)
  outlook = if is_riding { @outlook } else { Outlook {} }
  share = 1.0 - (-seconds / camera_lag).exp()
  glided = @camera.toward(goal.keeping(street, hero.point, outlook), share)

  // A glide never catches up with something that moves, so what has to be seen also pushes the
  // camera along. The outlook does that by degrees, so that a landing doesn't jolt it.
  @seconds_riding = if is_riding { @seconds_riding + seconds } else { 0.0 }
  unsettled = max(1.0 - @seconds_riding / settling_time, 0.0)
  @camera = glided.keeping(street, hero.point, outlook.scaled(1.0 - unsettled * unsettled))
}

// The camera looks along the next jump, so that there's time to see where it leads.
fn focus_of(game: Game, hero: Pose) -> Point {
  ahead = match game.place {
    :flying(flight) => point_of(flight.end()).toward(hero.point, 0.4).x
    :returning(from, _) => way_home(point_of(from), hero.age + camera_lag * F64(ticks_per_second)).x
    :on_plate => hero.point.x + 140.0
    else => game.preview().map(flight => point_of(flight.arc.at(40)).x) else hero.point.x
  }

  Point(ahead + 70.0, hero.point.y)
}
