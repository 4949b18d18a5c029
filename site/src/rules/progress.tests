fn with_record(order: Order, record: SpiceCount?) -> Progress {
  var progress = Progress {}
  if record is some(spices) { progress.record(order, spices) }
  progress
}

test "a street keeps the better of its own record and one that's carried in" {
  records: List<SpiceCount?> = [none, 0, 1, 2, 3]
  (here, there) = (each(0..5), each(0..5))
  order = each(Order.evening(:bus_stop_lane), Order.night(100))
  var progress = with_record(order, records[here])
  progress.merge(with_record(order, records[there]))
  expect progress == with_record(order, records[max(here, there)])
}

test "two browsers' suppers, merged, are as if all of them had been served in one" (
  suppers: List<(Bool, Order, SpiceCount)>,
) {
  var laptop = Progress {}, phone = Progress {}
  for (is_on_phone, order, spices) in suppers {
    if is_on_phone { phone.record(order, spices) } else { laptop.record(order, spices) }
  }

  phone.merge(laptop)
  for order in whole_menu {
    expect phone.best(order) == suppers.filter(it => it.1 == order).map(it => it.2).max()
  }
}
