// The mosaics of the sky and the skyline. `dusk` runs from 0 at sunset to 1 at nightfall, and
// on to `deep_night`.
import ./enamel { Color, berry, butter, cream, ink, jade, mint, plum, rose, teal }
import ./mosaic { Mosaic }
import ./point { scatter, scatter_below }

pub const deep_night = 1.6

const columns = 144
const rows = 72
const night = enamel.rgb(0x24495e)

// The sky's bands, from the horizon up.
const sunset_bands = [berry, rose, rose, butter, mint, mint.mixed(jade, 0.55), teal, night]
const night_bands = [berry, plum, enamel.rgb(0x4d5388), enamel.rgb(0x344c78), night]

pub fn sunset(dusk: F64) -> Mosaic {
  var sky = Mosaic(columns, rows)
  for row in 0..rows {
    for column in 0..columns {
      height = (F64(row) + scatter(column, row) * 2.5) / (9.6 - 1.6 * dusk)
      is_star = height > 5.6 and scatter(row, column) > 0.994
      sky.set(column, row, if is_star { butter } else { band_at(height, sunset_bands) })
    }
  }

  if dusk < 0.5 { add_sun(edit sky, dusk) } else { add_moon(edit sky, 62, 46) }
  for cloud in 0..6 {
    color = cream.mixed(rose, 0.2 + 0.5 * dusk)
    add_cloud(edit sky, cloud * 24 + 4, 30 + scatter_below(18, cloud, 5), color)
  }

  sky
}

// Only the glow of the town is left. This repeats along a long street, so it has no moon.
pub fn midnight(seed: Int) -> Mosaic {
  var sky = Mosaic(columns, rows)
  for row in 0..rows {
    for column in 0..columns {
      height = (F64(row) + scatter(column, row) * 2.5) / 16.0
      starlight = if row > 28 { scatter(row + seed, column) } else { 0.0 }
      color = band_at(height, night_bands)
      sky.set(
        column,
        row,
        if starlight > 0.994 {
          butter
        } else if starlight > 0.982 {
          color.mixed(cream, 0.3)
        } else {
          color
        },
      )
    }
  }

  for cloud in 0..4 {
    add_cloud(
      edit sky,
      cloud * 36 + seed % 30,
      30 + scatter_below(6, cloud, seed),
      plum.mixed(rose, 0.2),
    )
  }

  sky
}

pub fn moon() -> Mosaic {
  var moon = Mosaic(7, 7)
  add_moon(edit moon, 0, 6)
  moon
}

// What's above the sunset, for as far up as a tall screen can see.
pub fn stars() -> Mosaic {
  var sky = Mosaic(40, 40)
  sky.block(0, 0, 40, 40, night)
  for star in 0..9 {
    sky.set(scatter_below(40, star, 1), scatter_below(40, star, 2), butter)
  }

  sky
}

// Temples and towers, far enough off to be hazy.
pub fn skyline(seed: Int, dusk: F64) -> Mosaic {
  var city = Mosaic(columns, 40)
  haze = if dusk > 1.0 { plum.mixed(ink, 0.6) } else { rose.mixed(plum, 0.25 + 0.45 * dusk) }
  for plot in 0..12 {
    (middle, height) = (plot * 12, 20 + scatter_below(7, plot, seed))
    city.block(middle - 6, 0, 12, height, haze)
    match (plot + seed) % 3 {
      0 => city.stack(middle, height, [4, 3, 3, 2, 2, 1, 1, 0, 0, 0, 0], haze)
      1 => city.stack(middle, height, [5, 4, 2, 3, 2, 1, 0], haze)
      else => {
        city.block(middle - 2, height, 5, 7, haze)
        for floor in 0..3 {
          city.set(middle - 1 + floor % 2 * 2, height + 1 + floor * 2, butter)
        }
      }
    }
  }

  city
}

fn band_at(height: F64, bands: [Color]) -> Color {
  below = height.floor().to_int_clamped(0, bands.size - 2)
  bands[below].mixed(bands[below + 1], min(height - F64(below), 1.0))
}

fn add_sun(edit sky: Mosaic, dusk: F64) {
  bottom = 28 - (dusk * 14.0).to_int_clamped()
  sky.stack(67, bottom, [2, 3, 4, 5, 5, 5, 5, 5, 4, 3, 2], rose.mixed(berry, 0.2))
  sky.stack(67, bottom + 1, [1, 3, 3, 4, 4, 4, 3, 3, 1], rose.mixed(berry, 0.55))
}

fn add_moon(edit sky: Mosaic, left: Int, top: Int) {
  crescent: [Str] = ["  ###", " ###", "###", "###", "###", " ###  #", "  ####"]
  sky.stencil(left, top, crescent, butter)
}

fn add_cloud(edit sky: Mosaic, middle: Int, bottom: Int, color: Color) {
  sky.stack(middle, bottom, [5, 2, 1], color)
  sky.stack(middle + 4, bottom, [4, 1], color)
}
