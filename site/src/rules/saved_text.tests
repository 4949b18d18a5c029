import ./menu { Order, whole_menu }

fn read_back(saved: Str) -> Progress { parse(saved) else panic("these are records") }

test "what's saved reads back as the best supper on each street" (
  suppers: List<(Order, SpiceCount)>,
) {
  var saved = json.encode(Progress {})
  for (order, spices) in suppers {
    var progress = read_back(saved)
    progress.record(order, spices)
    saved = json.encode(progress)
  }

  progress = read_back(saved)
  for order in whole_menu {
    expect progress.best(order) == suppers.filter(it => it.0 == order).map(it => it.1).max()
  }
}

fn text_with(members: [Text]) -> Text { `{"spices":{` + members.join(",") + `}}` }

// Whatever can stand where a record should.
type Entry =
  | whole(SpiceCount)
  | above(u32)
  | below(u32)
  | fraction(u8)
  | quoted(json.Sample)
  | other(json.Sample)

fn Entry.written(self) -> Text {
  match self {
    :whole(spices) => "{spices}"
    :above(gap) => "{4 + Int(gap)}"
    :below(gap) => "{-1 - Int(gap)}"
    :fraction(units) => "{units}.5"
    :quoted(sample) => json.quote(sample.tree().json())
    :other(sample) if sample.tree() is :number(_) => "[{sample.tree().json()}]"
    :other(sample) => sample.tree().json()
  }
}

test "each street has just its own good record, whatever is saved for the others" (
  entries: List<(Order, Entry)>,
) {
  progress =
    read_back(text_with(entries.map(((order, entry)) => "\"{order.key()}\":{entry.written()}")))
  for order in whole_menu {
    good =
      entries.filter_map(it => if it.0 == order and it.1 is :whole(spices) { spices } else { none })
    expect progress.best(order) == good.max()
  }

  expect read_back(json.encode(progress)) == progress
}

test "no damage is so large or so deep that it costs the records on either side of it" {
  damage = each(
    "1e999",
    "9".repeat(400),
    "3.00000000000000000001",
    `"2.0000000000000000"`,
    `"\ud800"`,
    `{"a":1,"a":2}`,
    "[".repeat(20_000) + "]".repeat(20_000),
  )
  progress = read_back(text_with([`"night_1":0`, "\"night_2\":{damage}", `"night_3":3`]))
  expect progress == read_back(text_with([`"night_1":0`, `"night_3":3`]))
}

test "a whole number counts however it's written, and under a name that this build doesn't know" {
  progress = read_back(text_with(["\"brunch\":{each("2", "2.0", "20e-1")}"]))
  expect json.encode(progress) == `{"spices":{"brunch":2}}`
}

test "text that isn't records at all is refused, so that the browser sets it aside" {
  expect parse(each("", "nonsense", "null", "[]", `{"spices":[3]}`, `{"spices":{"a":1`)) is none
  expect parse(each(`{}`, `{"spices":null}`)) == Progress {}
}
