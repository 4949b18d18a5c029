// Whether everything in a street has room, so that nothing is drawn through anything else. The
// sizes here are those of the artwork, in pixels.
import ../space { Vector, pixel }
import ../street { Garnish, Lanterns, Street, lantern_size }
import ../traffic { Carrier, Tray }

// The cook's cart reaches this far.
const cart_end = 236

// Any further, and the view of the whole street would be too small to read.
const furthest_plate = 3600

// The camera makes room for every spice, so none is higher than the evening's are.
const highest_spice = 800

const sky = 9999

data Room { left: Int, right: Int, bottom: Int, top: Int }

fn Room.meets(self, other: Room) -> Bool {
  @left < other.right and other.left < @right and @bottom < other.top and other.bottom < @top
}

// How far a carrier reaches to either side of its tray, down by the road and up by the lanterns,
// and how far it or its rider reaches above.
table extent_of(carrier: Carrier) -> (Int, Int, Int) {
  :bystander => (52, 55, 60)
  :tuk_tuk   => (62, 55, 60)
  :bicycle   => (62, 55, 60)
  :bus       => (112, 55, 60)
  :skytrain  => (140, 150, 60)
  :hoist     => (76, 86, 90)
}

pub fn is_tidy(street: Street) -> Bool {
  fixtures = street.lanterns.map(room_for_lanterns)
    + street.garnishes.map(room_for_spice)
    + rooms_for_terrace(street.plate)
  routes = street.trays.map(tray => room_for_route(tray, extent_of(tray.carrier).1))
  street.plate.x <= furthest_plate * pixel
    and street.garnishes.all(garnish => garnish.at.y <= highest_spice * pixel)
    and have_their_own_road(street)
    and are_apart(fixtures)
    and routes.all(route => not fixtures.any(fixture => route.meets(fixture)))
}

// Only twins share a stretch of road, and only a bicycle goes under the terrace.
fn have_their_own_road(street: Street) -> Bool {
  var taken = cart_end
  for index, tray in street.trays {
    if index > 0 and tray.home == street.trays[index - 1].home { continue }
    route = room_for_route(tray, extent_of(tray.carrier).0)
    if route.left < taken { return false }
    taken = route.right
  }

  limit = if street.trays.last()?.carrier is some(:bicycle) { 335 } else { 20 }
  taken <= street.plate.x / pixel + limit
}

fn are_apart(rooms: [Room]) -> Bool {
  rooms.all(room => rooms.count(other => room.meets(other)) == 1)
}

fn room_for_route(tray: Tray, half_width: Int) -> Room {
  (home, end) = (tray.home, tray.far_end())
  Room {
    left: min(home.x, end.x) / pixel - half_width,
    right: max(home.x, end.x) / pixel + half_width,
    bottom: 0,
    top: end.y / pixel + extent_of(tray.carrier).2,
  }
}

// This includes the string that they hang by.
fn room_for_lanterns(lanterns: Lanterns) -> Room {
  (x, half_width) = (lanterns.bottom.x / pixel, lantern_size / pixel / 2 + 6)
  Room { left: x - half_width, right: x + half_width, bottom: lanterns.bottom.y / pixel, top: sky }
}

fn room_for_spice(garnish: Garnish) -> Room {
  (x, y) = (garnish.at.x / pixel, garnish.at.y / pixel)
  Room { left: x - 32, right: x + 32, bottom: y - 32, top: y + 32 }
}

// The waiter with the plate, and the diner's booth. The stilts under them are behind the road.
fn rooms_for_terrace(plate: Vector) -> List<Room> {
  (x, y) = (plate.x / pixel, plate.y / pixel)
  [
    Room { left: x - 56, right: x + 94, bottom: y - 90, top: y + 22 },
    Room { left: x + 94, right: x + 312, bottom: y - 90, top: y + 100 },
  ]
}
