// A picture made of square tiles. Rows count up from the bottom, and columns wrap round, so that a
// mosaic can be laid end to end.
import ./enamel { Color }

pub type Mosaic { pub readonly columns: Int, pub readonly rows: Int, tiles: List<Color?> }

pub fn Mosaic.new(columns: Int, rows: Int) -> Mosaic {
  Mosaic { columns, rows, tiles: List<Color?>.filled(columns * rows, none) }
}

pub fn Mosaic.get(self, column: Int, row: Int) -> Color? {
  if 0 <= row < @rows { @tiles[@index(column, row)] } else { none }
}

pub fn Mosaic.set(edit self, column: Int, row: Int, color: Color) {
  if 0 <= row < @rows { @tiles[@index(column, row)] = color }
}

pub fn Mosaic.block(edit self, left: Int, bottom: Int, width: Int, height: Int, color: Color) {
  for row in bottom..bottom + height {
    for column in left..left + width { @set(column, row, color) }
  }
}

// Stacks rows from the bottom up. Each reaches so many tiles to either side of `middle`.
pub fn Mosaic.stack(edit self, middle: Int, bottom: Int, reaches: [Int], color: Color) {
  for level, reach in reaches {
    @block(middle - reach, bottom + level, 2 * reach + 1, 1, color)
  }
}

// Lays a tile for each # in a drawing, whose lines run from the top down.
pub fn Mosaic.stencil(edit self, left: Int, top: Int, lines: [Str], color: Color) {
  for down, line in lines {
    for across, mark in line.bytes {
      if mark == '#' { @set(left + across, top - down, color) }
    }
  }
}

fn Mosaic.index(self, column: Int, row: Int) -> Int { row * @columns + column.floor_mod(@columns) }

test "tiles wrap round the sides, and are dropped above the top" {
  var mosaic = Mosaic(4, 2)
  mosaic.stack(0, 0, [1, 0, 0], enamel.rose)
  expect [0, 1, 2, 3].map(column => mosaic.get(column, 0) is not none) == [true, true, false, true]
  expect mosaic.get(4, 1) == enamel.rose and mosaic.get(1, 1) is none
  expect mosaic.get(0, 2) is none
}
