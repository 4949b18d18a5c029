// Which part of the street is on the screen.
import ./outlook { Outlook }
import ./point { Point, in_pixels }
import ../rules/street { Street }

// However narrow the screen is, it shows this much of the street.
const least_width = 760.0
const least_height = 700.0

// The room that's left round anything that has to be on the screen.
const margin = 55.0

// In the shortest window, the sign covers about this much of the view.
const sign_share = 0.26

// A view that's taller than this gives a share of the rest to the pavement, and more to the sky.
const tall_view = 950.0
const pavement_share = 0.35

// `screen` is the canvas's size, and `scale` is how many of its pixels each of the street's takes.
pub data Camera { screen: Point = Point(1.0, 1.0), middle: F64 = 0.0, scale: F64 = 1.0 }

// Centers on `focus`, as nearly as it can without looking past the ends of the street.
pub fn Camera.on(street: Street, screen: Point, focus: Point) -> Camera {
  height = max(height_of(street), 70.0 - focus.y)
  scale = min(screen.x / least_width, screen.y / height)
  half = min(screen.x / scale, length_of(street)) / 2.0
  Camera { screen, middle: focus.x.clamp(half, length_of(street) - half), scale }
}

pub fn Camera.on_all(street: Street, screen: Point) -> Camera {
  scale = min(screen.x / length_of(street), screen.y / height_of(street))
  Camera { screen, middle: length_of(street) / 2.0, scale }
}

// Glides part of the way to another view. If the screen has changed size, it goes straight there.
pub fn Camera.toward(self, goal: Camera, share: F64) -> Camera {
  if @screen != goal.screen { return goal }
  middle = @middle + (goal.middle - @middle) * share
  Camera { ..self, middle, scale: @scale + (goal.scale - @scale) * share }
}

// The nearest view that shows the morning glory, and as much of its outlook as is in the street.
// It only pulls back if sliding along wouldn't do.
pub fn Camera.keeping(self, street: Street, hero: Point, outlook: Outlook) -> Camera {
  width = outlook.behind + outlook.ahead + 2.0 * margin
  scale = min(@scale, min(@screen.x / width, @screen.y / height_to_show(margin - hero.y)))
  left = min(hero.x - margin, max(hero.x - outlook.behind - margin, 0.0))
  right = max(hero.x + margin, min(hero.x + outlook.ahead + margin, length_of(street)))
  half = @screen.x / scale / 2.0
  Camera { ..self, middle: min(max(@middle, right - half), left + half), scale }
}

pub fn Camera.width(self) -> F64 { @screen.x / @scale }
pub fn Camera.height(self) -> F64 { @screen.y / @scale }
pub fn Camera.left(self) -> F64 { @middle - @width() / 2.0 }
pub fn Camera.top(self) -> F64 { @bottom() - @height() }
pub fn Camera.bottom(self) -> F64 { max(0.0, (@height() - tall_view) * pavement_share) }

// How tall a view has to be for its top to be this far above the ground.
fn height_to_show(altitude: F64) -> F64 {
  max(altitude, tall_view + (altitude - tall_view) / (1.0 - pavement_share))
}

// The restaurant takes up the room beyond the plate.
fn length_of(street: Street) -> F64 { in_pixels(street.plate.x) + 340.0 }

// The view has room for whatever hangs highest, and for the sign above the highest landing.
fn height_of(street: Street) -> F64 {
  hangings = street.garnishes.map(garnish => garnish.at.y)
    + street.lanterns.map(lanterns => lanterns.bottom.y)
  (highest, plate) = (in_pixels(hangings.max() else 0), in_pixels(street.plate.y))
  rider = in_pixels(street.trays.map(tray => tray.far_end().y).max() else 0) + margin
  under_sign = height_to_show(max(rider, plate + 20.0) / (1.0 - sign_share))
  max(max(least_height, under_sign), max(highest + 110.0, plate + 200.0))
}
