// The hundred night orders. The build drafts each from its seed, so every browser is sent the same
// streets, and none has to search for one.
import ./brief { Number, night_orders }
import ./draft { Draft, draft }

// slow/find_seeds.stet prints these, ten to a line.
const seeds: [Int; night_orders] = [
  13, 142, 10663, 66, 130, 58568, 333, 93584, 24, 471,
  1284, 948, 519160, 34, 16, 966, 1643, 662, 2223209, 100,
  128, 1764, 783, 769, 87, 280188, 751, 16694, 246, 635113,
  77, 103, 11517, 298, 1264, 184, 447787, 51, 76589, 237,
  1350, 1497886, 1799, 45998, 381, 215, 0, 1381, 2763, 17,
  2542869, 36, 26561, 241, 739339, 161, 16, 1518, 2184, 3052,
  2560, 206, 75, 201399, 392, 3314, 417, 4171644, 3346, 3238,
  116004, 266, 139472, 2042, 128, 1064, 25340, 329, 3889, 135,
  1582, 2740, 89, 25089, 1599, 118, 286, 6590269, 15224, 270763,
  686, 765, 117611, 372, 6388, 286, 163271, 50, 553, 29674,
]

const drafts = List.filled_by(
  night_orders,
  index => draft(index + 1, seeds[index]) else panic("a night order's seed has no draft"),
)

pub fn night_order(number: Number) -> read Draft { drafts[number - 1] }
