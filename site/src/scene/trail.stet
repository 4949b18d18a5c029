// Where the morning glory has flown since it left the wok. This is the path that glints.
import ../art/point { Point, point_of }
import ../rules/game { Game }

const ticks_per_footprint = 3
const most_footprints = 240

pub data Footprint { point: Point, time: Int }

pub type Trail { pub readonly footprints: List<Footprint> = [] }

pub fn Trail.new() -> Trail { Trail {} }

pub fn Trail.note_tick(edit self, game: Game) {
  if game.place is :in_wok { @footprints.clear() }
  if game.place is :flying(_) and game.time % ticks_per_footprint == 0 {
    if @footprints.size == most_footprints { @footprints.remove(0) }
    @footprints.push(Footprint { point: point_of(game.position()), time: game.time })
  }
}
