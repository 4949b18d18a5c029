import test_tabs { BrowserTab, css }
import ../art/camera { Camera }
import ../art/point { Point, point_of }
import ../helpers { canvas, open_street }
import ../rules/menu { evening_menu, night_menu }
import ../rules/street { Street }

with test_tabs

test "the sign and its buttons never hide a rider or the plate's hoop" {
  set_time_limit(120s)
  order = each(evening_menu)
  expect_sign_to_be_clear(open_street(order.title()), [order.street()])
}

test "nor do they on any night order" {
  set_time_limit(120s)

  // This has the longest sign of the hundred.
  tab = open_street("Night Order 100")
  expect_sign_to_be_clear(tab, night_menu.map(order => order.street()))
}

fn expect_sign_to_be_clear(tab: BrowserTab, streets: [Street]) {
  // These are the least windows for each of the styles.
  for (width, height) in [
    (320, 480), (320, 640), (360, 640), (480, 320), (600, 320), (700, 320), (600, 480),
  ] {
    tab.resize(width, height)
    (box, covers) = (tab.bounding_box(canvas()), tab.bounding_boxes(css(".sign, .tools")))
    for street in streets {
      camera = Camera.on(street, Point(box.width, box.height), Point {})
      for top in tops_in(street) {
        expect covers.all(cover => cover.y + cover.height <= (top - camera.top()) * camera.scale)
      }
    }
  }
}

// A rider's leaves reach 55 pixels above the tray, and the hoop 20 above the plate.
fn tops_in(street: Street) -> List<F64> {
  street.trays.map(tray => point_of(tray.far_end()).y - 55.0) + [point_of(street.plate).y - 20.0]
}
