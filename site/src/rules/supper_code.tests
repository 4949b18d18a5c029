fn after_serving(suppers: [(Order, SpiceCount)]) -> Progress {
  var progress = Progress {}
  for (order, spices) in suppers { progress.record(order, spices) }
  progress
}

fn records(progress: Progress) -> List<SpiceCount?> {
  whole_menu.map(order => progress.best(order))
}

test "a code has a mark for each evening street, and then for each night order" {
  expect write(Progress {}) == "supper" + "x".repeat(108)
  progress = after_serving([
    (:night(100), 1),
    (:evening(:bell_alley), 0),
    (:night(1), 2),
    (:evening(:bus_stop_lane), 3),
  ])
  expect write(progress) == "supper3x0xxxxx2" + "x".repeat(98) + "1"
}

test "the evening's streets keep their places, so that a code that's been sent stays good" {
  keys = "bus_stop_lane bakers_hoist bell_alley rush_hour lantern_market skytrain_road builders_yard grand_parade"
  place = each(0..8)
  var progress = Progress {}
  progress.spices[keys.words().list()[place]] = 2
  expect write(progress) == "supper" + "x".repeat(place) + "2" + "x".repeat(107 - place)
}

test "a record under a name that this build doesn't know isn't in the code" {
  var progress = Progress {}
  progress.spices["night_101"] = 3
  expect write(progress) == "supper" + "x".repeat(108)
}

const gaps: List<Text> = [
  " ",
  "\t",
  "\n",
  "\r\n",
  "\u{a0}",
  "\u{2028}",
  "\u{3000}",
  "\u{200b}",
  "\u{feff}",
]

test "a code reads back as its records, whatever capitals and gaps it has picked up" (
  suppers: List<(Order, SpiceCount)>,
  capitals: List<u8>,
  breaks: List<(u8, u8)>,
) {
  progress = after_serving(suppers)
  var pieces = write(progress).char_list().map(character => "{character}")
  for at in capitals { pieces[at % 114] = pieces[at % 114].upper_ascii() }
  for (at, gap) in breaks {
    pieces.insert(Int(at) % (pieces.size + 1), gaps[Int(gap) % gaps.size])
  }

  expect parse(pieces.join("")).map(records) == records(progress)
}

test "every kind of gap is ignored, at either end and anywhere between" {
  gap = each(gaps)
  carried = parse("{gap}SUP{gap}per{gap}{gap}" + "2{gap}X".repeat(54) + gap)
  expect carried.map(write) == "supper" + "2x".repeat(54)
}

test "a code that's too short, too long or wrongly begun is refused" {
  marks = "3".repeat(107)
  expect parse("supper{marks}3") is not none
  text = each(
    "",
    "supper",
    "supper{marks}",
    "supper{marks} ",
    "supper{marks}33",
    "supper{marks}3.",
    "{marks}3",
    "dinner{marks}3",
    "xsupper{marks}3",
    "supper{marks}3supper{marks}3",
    // This has 108 bytes after "supper".
    "supper{marks[1..]}×",
  )
  expect parse(text) is none
}

test "one wrong mark spoils a code, wherever it is" {
  (place, wrong) = (each(0..108), each("4", "/", "-", "o", "y", "\u{0}", "×", "３"))
  expect parse("supper" + "3".repeat(place) + wrong + "x".repeat(107 - place)) is none
}
