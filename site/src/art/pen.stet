// Draws in the style of an enamel badge: flat colors, each inside a dark rim.
import browser
import math { tau }
import ./enamel { Color, cream, ink }
import ./point { Point }

const rim_width = 2.2

pub data Pen { context: CanvasRenderingContext2D, has_rim: Bool = true }

pub fn Pen.rimless(self) -> Pen { Pen { ..self, has_rim: false } }

// Draws with the origin moved to `origin`, and then turned and scaled.
pub fn Pen.at(self, origin: Point, turn: F64 = 0.0, wide: F64 = 1.0, tall: F64 = 1.0, draw: fn()) {
  @context.save()
  @context.translate(origin.x, origin.y)
  @context.rotate(turn)
  @context.scale(wide, tall)
  draw()
  @context.restore()
}

pub fn Pen.faded(self, opacity: F64, draw: fn()) {
  outer = @context.global_alpha
  @context.global_alpha = outer * opacity.clamp(0.0, 1.0)
  draw()
  @context.global_alpha = outer
}

pub fn Pen.box(self, x: F64, y: F64, width: F64, height: F64, radius: F64, color: Color) {
  @context.begin_path()
  @context.round_rect(x, y, width, height, radius)
  @finish(color)
}

pub fn Pen.disc(self, x: F64, y: F64, radius: F64, color: Color) {
  @oval(x, y, radius, radius, color)
}

pub fn Pen.oval(self, x: F64, y: F64, radius_x: F64, radius_y: F64, color: Color) {
  @context.begin_path()
  @context.ellipse(x, y, radius_x, radius_y, 0, 0, tau)
  @finish(color)
}

pub fn Pen.ring(self, x: F64, y: F64, radius: F64, width: F64, color: Color) {
  @context.begin_path()
  @context.arc(x, y, radius, 0, tau)
  @set_stroke(width, color)
  @context.stroke()
}

// Outlines and lines are written as SVG paths.
pub fn Pen.shape(self, outline: Str, color: Color) {
  path = Path2D(outline)
  @context.fill_style = color.css()
  @context.fill(path, :nonzero)
  if @has_rim {
    @set_stroke(rim_width, ink)
    @context.stroke(path)
  }
}

pub fn Pen.line(self, course: Str, width: F64, color: Color) {
  @set_stroke(width, color)
  @context.stroke(Path2D(course))
}

// A thick line with a rim, for an arm, a pole or a stem.
pub fn Pen.tube(self, course: Str, width: F64, color: Color) {
  @line(course, width + 2.0 * rim_width, ink)
  @line(course, width, color)
}

// The streak of light on a glossy surface.
pub fn Pen.shine(self, course: Str) { @faded(0.7, () => @line(course, 2.5, cream)) }

pub fn Pen.sparkle(self, middle: Point, size: F64, color: Color) {
  @at(middle, wide: size, tall: size, () => {
    @rimless().shape("M0 -1 Q.1 -.1 1 0 Q.1 .1 0 1 Q-.1 .1 -1 0 Q-.1 -.1 0 -1", color)
  })
}

fn Pen.finish(self, color: Color) {
  @context.fill_style = color.css()
  @context.fill()
  if @has_rim {
    @set_stroke(rim_width, ink)
    @context.stroke()
  }
}

fn Pen.set_stroke(self, width: F64, color: Color) {
  @context.line_width = width
  @context.stroke_style = color.css()
}
