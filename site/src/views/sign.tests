import test_tabs { css }
import ../art/camera { Camera }
import ../art/point { Point, point_of }
import ../helpers { canvas, open_street }
import ../rules/menu { evening_menu }

with test_tabs

test "the sign and its buttons never hide a rider or the plate's hoop" {
  set_time_limit(120s)
  order = each(evening_menu)
  (street, tab) = (order.street(), open_street(order.title()))

  // A rider's leaves reach 55 pixels above the tray, and the hoop 20 above the plate.
  tops =
    street.trays.map(tray => point_of(tray.far_end()).y - 55.0) + [point_of(street.plate).y - 20.0]

  // These are the least windows for each of the styles.
  for (width, height) in [(320, 480), (320, 640), (480, 320), (600, 320), (700, 320), (600, 480)] {
    tab.resize(width, height)
    box = tab.bounding_box(canvas())
    camera = Camera.on(street, Point(box.width, box.height), Point {})
    for cover in tab.bounding_boxes(css(".sign, .tools")) {
      for top in tops {
        expect cover.y + cover.height <= (top - camera.top()) * camera.scale
      }
    }
  }
}
