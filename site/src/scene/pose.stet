// Where the morning glory and the trays are drawn, in a frame that's `lag` of the way to the next
// tick.
import math { pi }
import ../art/point { Point, point_of }
import ../rules/game { Game, Place, return_ticks }
import ../rules/street { wok }

// From whatever the morning glory is sitting on to its middle.
const seat = Point(0.0, -16.0)

// When the morning glory came to its present place, and how far off center it landed.
pub data Arrival { time: Int = 0, offset: Point = Point {} }

pub fn Arrival.from(before: Place, game: Game) -> Arrival {
  offset = match before {
    :flying(flight) => point_of(flight.end().minus(game.position()))
    else => Point {}
  }

  Arrival { time: game.time, offset }
}

pub fn Arrival.age(self, game: Game, lag: F64) -> F64 { F64(game.time) + lag - F64(@time) }

// Where the middle of the morning glory is, and how many ticks ago it came to its present place.
pub data Pose { point: Point, age: F64 }

pub fn Pose.new(game: Game, arrival: Arrival, lag: F64) -> Pose {
  age = arrival.age(game, lag)
  sliding = seat + arrival.offset * (-age / 4.0).exp()
  point = match game.place {
    :flying(flight) => {
      next = flight.arc.at(game.time + 1 - flight.arc.start)
      point_of(game.position()).toward(point_of(next), lag)
    }
    :returning(from, _) => way_home(point_of(from), age)
    :riding(index) => tray_point(game, index, lag) + sliding
    :in_wok | :on_plate => point_of(game.position()) + sliding
  }

  Pose { point, age }
}

pub fn tray_point(game: Game, index: Int, lag: F64) -> Point {
  tray = game.street.trays[index]
  point_of(tray.at(game.time)).toward(point_of(tray.at(game.time + 1)), lag)
}

// Where the steam has carried a fallen tangle to, after `age` ticks.
pub fn way_home(from: Point, age: F64) -> Point {
  angle = pi * min(age / F64(return_ticks), 1.0)
  from.toward(point_of(wok) + seat, (1.0 - angle.cos()) / 2.0) - Point(0.0, 190.0 * angle.sin())
}
