// People are drawn facing right, with the origin at the hip.
import ./enamel { Color, berry, butter, cream, gold, ink, jade, plum, rgb, teal }
import ./pen { Pen }
import ./point { Point }

pub const leg_length = 38.0

pub type Headwear = cropped | bun | straw_hat | cap | toque

// `serene` eyes are closed, and `delighted` ones are smiling.
pub type Face = watchful | serene | delighted

pub data Person { shirt: Color, skin: Color, headwear: Headwear, hair: Color = ink }

pub const skins = [rgb(0xf0c39a), rgb(0xd9a074), rgb(0xb57d55)]

// Someone from the crowd, who is always the same for the same number.
pub fn Person.numbered(number: Int) -> Person {
  Person {
    shirt: [gold, cream, berry, jade, plum][number % 5],
    skin: skins[number % skins.size],
    headwear: [Headwear.bun, :cap, :straw_hat, :cropped][number % 4],
  }
}

pub fn Person.draw(self, pen: Pen, face: Face) {
  pen.shape("M-13 2 V-27 Q-13 -39 0 -39 Q13 -39 13 -27 V2 Z", @shirt)
  if @headwear == :bun { pen.disc(-10.0, -66.0, 7.0, @hair) }
  pen.disc(1.0, -51.0, 14.0, @skin)
  pen.shape("M-12 -46 Q-17 -66 1 -66 Q12 -66 14 -58 Q2 -56 -4 -59 Q-5 -49 -12 -46 Z", @hair)
  draw_face(pen.rimless(), face)
  draw_hat(pen, @headwear)
}

// An arm that leaves the shoulder on the hand's side, and curves toward `elbow` on its way.
pub fn Person.draw_arm(self, pen: Pen, elbow: Point, hand: Point) {
  shoulder = if elbow.x < 0.0 { -9 } else { 9 }
  pen.tube("M{shoulder} -30 Q{elbow.x} {elbow.y} {hand.x} {hand.y}", 6.0, @shirt)
  pen.disc(hand.x, hand.y, 5.0, @skin)
}

pub fn draw_legs(pen: Pen) {
  pen.tube("M-6 0 V34 h4", 7.0, teal)
  pen.tube("M6 0 V34 h5", 7.0, teal)
}

fn draw_face(pen: Pen, face: Face) {
  pen.faded(0.45, () => pen.disc(-2.0, -45.0, 3.0, berry))
  match face {
    :watchful => pen.line("M3 -52 v1 M10 -52 v1", 2.6, ink)
    :serene => pen.line("M0 -52 q2 3 4 0 M8 -52 q2 3 4 0", 1.4, ink)
    :delighted => pen.line("M0 -50 q2 -4 4 0 M8 -50 q2 -4 4 0", 1.4, ink)
  }

  if face == :delighted {
    pen.shape("M2 -46 h8 q-1 6 -4 6 q-3 0 -4 -6", ink)
  } else {
    pen.line("M3 -44 q3 3 6 0", 1.4, ink)
  }
}

fn draw_hat(pen: Pen, headwear: Headwear) {
  match headwear {
    :straw_hat => pen.shape("M-23 -57 L-8 -73 H10 L25 -57 Z", butter)
    :cap => pen.shape("M-13 -57 Q-12 -70 1 -70 Q12 -70 14 -61 L23 -57 Z", berry)
    :toque => pen.shape(
      "M-11 -60 V-73 C-24 -82 -12 -94 -5 -88 C0 -98 12 -94 11 -87 C24 -90 24 -76 13 -73 V-60 Z",
      cream,
    )
    :cropped | :bun => return
  }
}
