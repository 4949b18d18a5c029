fn served_but_for(waiting: [Order]) -> Progress {
  var progress = Progress {}
  for order in whole_menu {
    if not waiting.has(order) { progress.record(order, 0) }
  }

  progress
}

test "after a night order comes the next higher that's waiting, going round, and then the evening" {
  progress = served_but_for([:evening(:rush_hour), :night(2), :night(60), :night(100)])
  expect progress.next_after(:night(1)) == :night(2)
  expect progress.next_after(:night(3)) == :night(60)
  expect progress.next_after(:night(99)) == :night(100)
  expect served_but_for([:night(2), :night(60)]).next_after(:night(each(61, 100))) == :night(2)
  expect served_but_for([:evening(:bell_alley), :evening(:rush_hour)]).next_after(:night(60))
    == :evening(:bell_alley)
}

test "the evening goes on street by street, served or not, until it's all served" {
  progress = served_but_for([:evening(:bakers_hoist), :night(5)])
  expect progress.next_after(:evening(:bell_alley)) == :evening(:rush_hour)
  expect progress.next_after(:evening(:grand_parade)) == :evening(:bakers_hoist)
  expect served_but_for([:night(5), :night(9)]).next_after(:evening(each(Evening.all))) == :night(5)
}

test "the page opens on the evening before the night, and nothing is next once all are served" {
  expect served_but_for([:night(1), :evening(:grand_parade)]).first_waiting()
    == :evening(:grand_parade)
  expect served_but_for([:night(100), :night(7)]).first_waiting() == :night(7)
  expect served_but_for([]).first_waiting() is none
  expect served_but_for([]).next_after(each(whole_menu)) is none
}

fn read_back(saved: Str) -> Progress { Progress.from_saved(saved) else panic("these are records") }

test "what's saved reads back as the best supper on each street" (
  suppers: List<(Order, SpiceCount)>,
) {
  var saved = json.encode(Progress {})
  for (order, spices) in suppers {
    var progress = read_back(saved)
    progress.record(order, spices)
    saved = json.encode(progress)
  }

  progress = read_back(saved)
  for order in whole_menu {
    expect progress.best(order) == suppers.filter(it => it.0 == order).map(it => it.1).max()
  }
}

fn saved_text(members: [Text]) -> Text { `{"spices":{` + members.join(",") + `}}` }

// Whatever can stand where a record should.
type Entry =
  | whole(SpiceCount)
  | above(u32)
  | below(u32)
  | fraction(u8)
  | quoted(json.Sample)
  | other(json.Sample)

fn Entry.written(self) -> Text {
  match self {
    :whole(spices) => "{spices}"
    :above(gap) => "{4 + Int(gap)}"
    :below(gap) => "{-1 - Int(gap)}"
    :fraction(units) => "{units}.5"
    :quoted(sample) => json.quote(sample.tree().json())
    :other(sample) if sample.tree() is :number(_) => "[{sample.tree().json()}]"
    :other(sample) => sample.tree().json()
  }
}

test "each street has just its own good record, whatever is saved for the others" (
  entries: List<(Order, Entry)>,
) {
  progress =
    read_back(saved_text(entries.map(((order, entry)) => "\"{order.key()}\":{entry.written()}")))
  for order in whole_menu {
    good =
      entries.filter_map(it => if it.0 == order and it.1 is :whole(spices) { spices } else { none })
    expect progress.best(order) == good.max()
  }

  expect read_back(json.encode(progress)) == progress
}

test "no damage is so large or so deep that it costs the records on either side of it" {
  damage = each(
    "1e999",
    "9".repeat(400),
    "3.00000000000000000001",
    `"2.0000000000000000"`,
    `"\ud800"`,
    `{"a":1,"a":2}`,
    "[".repeat(20_000) + "]".repeat(20_000),
  )
  progress = read_back(saved_text([`"night_1":0`, "\"night_2\":{damage}", `"night_3":3`]))
  expect progress == read_back(saved_text([`"night_1":0`, `"night_3":3`]))
}

test "a whole number counts however it's written, and under a name that this build doesn't know" {
  progress = read_back(saved_text(["\"brunch\":{each("2", "2.0", "20e-1")}"]))
  expect json.encode(progress) == `{"spices":{"brunch":2}}`
}

test "text that isn't records at all is refused, so that the browser sets it aside" {
  expect Progress.from_saved(
    each("", "nonsense", "null", "[]", `{"spices":[3]}`, `{"spices":{"a":1`)
  ) is none
  expect Progress.from_saved(each(`{}`, `{"spices":null}`)) == Progress {}
}

fn with_record(order: Order, record: SpiceCount?) -> Progress {
  var progress = Progress {}
  if record is some(spices) { progress.record(order, spices) }
  progress
}

test "a street keeps the better of its own record and one that's carried in" {
  records: List<SpiceCount?> = [none, 0, 1, 2, 3]
  (here, there) = (each(0..5), each(0..5))
  order = each(Order.evening(:bus_stop_lane), Order.night(100))
  var progress = with_record(order, records[here])
  progress.merge(with_record(order, records[there]))
  expect progress == with_record(order, records[max(here, there)])
}

test "two browsers' suppers, merged, are as if all of them had been served in one" (
  suppers: List<(Bool, Order, SpiceCount)>,
) {
  var laptop = Progress {}, phone = Progress {}
  for (is_on_phone, order, spices) in suppers {
    if is_on_phone { phone.record(order, spices) } else { laptop.record(order, spices) }
  }

  phone.merge(laptop)
  for order in whole_menu {
    expect phone.best(order) == suppers.filter(it => it.1 == order).map(it => it.2).max()
  }
}
