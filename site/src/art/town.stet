// The mosaic of the shophouses and the road in front of them.
import ./enamel { Color, berry, butter, cream, gold, jade, mint, plum, rose, teal }
import ./mosaic { Mosaic }
import ./point { scatter, scatter_below }

const house_width = 13
const houses = 12
const columns = houses * house_width

// The row on which the houses stand.
const doorstep = 10

// No house is lower than this row, so nothing behind them shows below it.
pub const lowest_roof = doorstep + 12

const asphalt = enamel.rgb(0x54808a)
const lamplight = butter.mixed(cream, 0.4)

const title: [Str] = [
  "### #  # ###   ### ### ### ###",
  "# # ## # #      #  # # #   #  ",
  "# # # ## ##     #  # # ### ###",
  "# # #  # #      #  # #   #   #",
  "### #  # ###    #  ### ### ###",
  "",
  "### ###   ### # # ### ### ### ### ",
  " #  # #   #   # # # # # # #   # # ",
  " #  # #   ### # # ### ### ##  ##  ",
  " #  # #     # # # #   #   #   # # ",
  " #  ###   ### ### #   #   ### # # ",
]

data House { left: Int, floors: Int, wall: Color, trim: Color, shade: Color, seed: Int }

pub fn shophouses(seed: Int, dusk: F64) -> Mosaic {
  var town = Mosaic(columns, 46)
  add_road(edit town, dusk)
  for plot in 0..houses {
    (wall, trim) = [(mint, jade), (rose, berry), (butter, gold)][(plot + seed) % 3]
    dimming = 0.08 + 0.3 * dusk
    add_house(edit town, House {
      left: plot * house_width,
      floors: 1 + scatter_below(2, plot, seed),
      wall: wall.mixed(plum, dimming),
      trim: wall.mixed(trim, 0.55).mixed(plum, dimming),
      shade: wall.mixed(trim, 0.4).mixed(plum, 0.3 + 0.3 * dusk),
      seed: seed * houses + plot,
    })
  }

  town
}

pub fn add_title(edit town: Mosaic) { town.stencil(9, 43, title, teal) }

// The checkered pavement on the near side.
pub fn pavement() -> Mosaic {
  var floor = Mosaic(16, 16)
  for row in 0..8 {
    for column in 0..8 {
      color = if (row + column) % 2 == 0 { teal } else { teal.mixed(jade, 0.3) }
      floor.block(column * 2, row * 2, 2, 2, color)
    }
  }

  floor
}

fn add_road(edit town: Mosaic, dusk: F64) {
  road = asphalt.mixed(teal, dusk * 0.6)
  town.block(0, 0, columns, doorstep, road)
  for column in 0..columns {
    curb = if column / 3 % 2 == 0 { cream } else { rose }
    town.set(column, 0, curb)
    town.set(column, doorstep - 1, curb.mixed(plum, 0.2))
    if column % 6 < 3 { town.set(column, 4, road.mixed(butter, 0.4)) }
  }
}

fn add_house(edit town: Mosaic, house: House) {
  height = 7 + house.floors * 5
  town.block(house.left, doorstep, house_width, height, house.wall)
  add_shop(edit town, house)
  for floor in 0..house.floors {
    for bay in 0..3 {
      is_lit = scatter(house.seed, floor * 3 + bay) > 0.55
      glass = if is_lit { lamplight } else { house.shade }
      town.stack(house.left + 2 + bay * 4, doorstep + 8 + floor * 5, [1, 1, 0], glass)
    }
  }

  roof: [Int] = match scatter_below(3, house.seed, 40) {
    0 => [6, 4, 2]
    1 => [6, 2, 1]
    else => [6]
  }

  town.stack(house.left + 6, doorstep + height, roof, house.trim)
}

// A door and a lit counter, under a striped awning.
fn add_shop(edit town: Mosaic, house: House) {
  (door, counter) = if scatter(house.seed, 41) > 0.5 { (2, 5) } else { (9, 2) }
  town.block(house.left + door, doorstep, 2, 5, house.shade)
  town.block(house.left + counter, doorstep + 2, 6, 3, lamplight)
  for stripe in 1..house_width - 1 {
    color = if stripe % 2 == 1 { house.trim } else { house.wall.mixed(cream, 0.7) }
    town.block(house.left + stripe, doorstep + 5, 1, 2, color)
  }
}
