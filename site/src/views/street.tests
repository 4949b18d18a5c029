import test_tabs { BrowserTab, TestColor, becomes_true, wait }
import ../helpers { canvas, forecast, open_game }

with test_tabs

const cream = TestColor { r: 255, g: 249, b: 233, a: 255 }
const gold = TestColor { r: 247, g: 193, b: 66, a: 255 }

// In a tall window that's 760 wide, the street is drawn at full size, from the bottom left corner.
fn color_in_street(tab: BrowserTab, x: F64, y: F64) -> TestColor {
  tab.color_at(canvas(), x, tab.bounding_box(canvas()).height - y)
}

test "the dots lie on the toss's arc, and turn gold when it will land" {
  tab = open_game(width: 760, height: 950)
  wait(6s)

  // This toss leaves (190, 215) at (2, 6.4) pixels a tick. These are its points at 20, 40 and 60.
  dots = [(230.0, 311.0), (270.0, 343.0), (310.0, 311.0)]
  expect dots.all(((x, y)) => not [cream, gold].has(color_in_street(tab, x, y)))
  tab.type("Reach", "16")
  tab.type("Height", "10")
  wait(100ms)
  for (outlook, color) in [("misses", cream), ("lands on the bus", gold)] {
    expect becomes_true(10s, () => forecast(tab) == outlook)
    for (x, y) in dots { expect color_in_street(tab, x, y) == color }
  }
}
