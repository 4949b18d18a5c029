// The dotted preview. It draws the very flight that the game would start, and works nothing out.
import ./carriers { draw_tray }
import ./enamel { Color, berry, cream, gold, ink, jade }
import ./pen { Pen }
import ./point { Point, point_of }
import ../rules/crossing { Prospect }
import ../rules/flight { Flight }
import ../rules/game { Game }
import ../scene { Scene }

const ticks_per_dot = 5

table dot_for(prospect: Prospect) -> (F64, Color) {
  :poor   => (3.8, cream)
  :safe   => (4.5, jade)
  :golden => (6.0, gold)
}

pub fn draw(pen: Pen, scene: Scene) {
  game = scene.game()
  flight = game.preview() else return
  for garnish in game.ringed() { draw_hoop(pen, point_of(garnish.at), 28.0) }

  (radius, color) = dot_for(scene.crossing.prospect())
  for age in ticks_per_dot..flight.ticks by ticks_per_dot {
    dot = point_of(flight.arc.at(age))
    pen.disc(dot.x, dot.y, radius, color)
  }

  draw_ending(pen, game, flight)
}

fn draw_ending(pen: Pen, game: Game, flight: Flight) {
  end = point_of(flight.end())
  match flight.ending {
    :caught(index) => {
      // The tray isn't there yet, so its ghost shows where it will be.
      tray = game.street.trays[index]
      meeting = point_of(tray.at(flight.arc.start + flight.ticks))
      pen.faded(0.5, () => draw_tray(pen, tray.carrier, meeting))
      draw_hoop(pen, end, 11.0)
    }
    :served => draw_hoop(pen, end, 16.0)
    :bumped | :fell => pen.at(end, () => pen.tube("M-7 -7 L7 7 M7 -7 L-7 7", 3.5, berry))
  }
}

fn draw_hoop(pen: Pen, middle: Point, radius: F64) {
  pen.ring(middle.x, middle.y, radius, 7.5, ink)
  pen.ring(middle.x, middle.y, radius, 4.0, gold)
}
