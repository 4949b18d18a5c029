// The morning glory and its spices, each drawn around the origin.
import ./enamel { berry, butter, cream, ink, jade, rgb, rose }
import ./pen { Pen }
import ./people { Face }
import ./point { Point }
import ../rules/street { Spice }

pub const leaf_green = rgb(0x1f8a48)
pub const stem_green = rgb(0x86d15a)

// `flutter` is an angle that goes round with time, and `spread` is how far the leaves fly out.
pub fn draw_tangle(pen: Pen, face: Face, flutter: F64, spread: F64) {
  for sprig in 0..6 {
    sway = (flutter + F64(sprig) * 1.9).sin() * 0.14
    pen.at(Point(0.0, 4.0), turn: (F64(sprig) - 2.5) * spread + sway, () => {
      pen.tube("M0 0 Q5 -12 0 -22", 3.0, stem_green)
      pen.shape("M0 -20 Q-13 -22 -1 -43 Q11 -25 0 -20 Z", leaf_green)
      pen.line("M-1 -24 V-34", 1.4, stem_green)
    })
  }

  pen.oval(0.0, 0.0, 23.0, 15.0, leaf_green)
  pen.tube("M-26 10 C-36 -6 -12 -22 4 -14 M27 10 C36 -4 18 -21 -4 -15", 3.5, stem_green)
  pen.oval(0.0, 0.0, 17.0, 12.0, stem_green)
  pen.tube("M-24 6 Q-8 19 12 12 M25 4 Q20 15 2 14", 3.0, leaf_green)
  pen.shine("M-11 -6 Q-7 -9 -2 -9")
  draw_face(pen.rimless(), face)
}

pub fn draw_spice(pen: Pen, spice: Spice) {
  match spice {
    :garlic => {
      pen.shape(
        "M-2 -17 H2 Q3 -9 10 -5 C19 2 14 14 0 14 C-14 14 -19 2 -10 -5 Q-3 -9 -2 -17 Z",
        cream,
      )
      pen.line("M-3 -5 Q-9 4 -4 11 M3 -5 Q9 4 4 11", 1.6, rose)
    }
    :chilli => {
      pen.tube("M8 -9 Q9 -16 14 -16", 2.0, jade)
      pen.shape("M2 -10 Q12 -13 13 -4 Q10 14 -16 15 Q0 6 2 -10 Z", rgb(0xe53e44))
      pen.shine("M7 -5 Q6 2 2 6")
    }
    :lime => {
      pen.disc(0.0, 0.0, 14.0, leaf_green)
      pen.rimless().disc(0.0, 0.0, 10.5, stem_green.mixed(butter, 0.4))
      pen.line("M-10 0 H10 M-5 -9 L5 9 M5 -9 L-5 9", 1.5, cream)
    }
  }
}

fn draw_face(pen: Pen, face: Face) {
  for side in [-1.0, 1.0] {
    pen.faded(0.6, () => pen.disc(side * 11.5, 4.0, 2.8, berry))
    match face {
      :watchful => {
        pen.disc(side * 7.0, -1.0, 3.0, ink)
        pen.disc(side * 7.0 + 1.0, -2.0, 1.1, cream)
      }
      :serene => pen.line("M{side * 7.0 - 3.0} -2 q3 4 6 0", 1.8, ink)
      :delighted => pen.line("M{side * 7.0 - 3.0} 0 q3 -5 6 0", 1.8, ink)
    }
  }

  pen.line("M-3 4 q3 4 6 0", 1.8, ink)
}
