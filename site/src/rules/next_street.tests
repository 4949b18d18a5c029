import ./menu { whole_menu }

fn served_but_for(waiting: [Order]) -> Progress {
  var progress = Progress {}
  for order in whole_menu {
    if not waiting.has(order) { progress.record(order, 0) }
  }

  progress
}

test "after a night order comes the next higher that's waiting, going round, and then the evening" {
  progress = served_but_for([:evening(:rush_hour), :night(2), :night(60), :night(100)])
  expect after(progress, :night(1)) == :night(2)
  expect after(progress, :night(3)) == :night(60)
  expect after(progress, :night(99)) == :night(100)
  expect after(served_but_for([:night(2), :night(60)]), :night(each(61, 100))) == :night(2)
  expect after(served_but_for([:evening(:bell_alley), :evening(:rush_hour)]), :night(60))
    == :evening(:bell_alley)
}

test "the evening goes on street by street, served or not, until it's all served" {
  progress = served_but_for([:evening(:bakers_hoist), :night(5)])
  expect after(progress, :evening(:bell_alley)) == :evening(:rush_hour)
  expect after(progress, :evening(:grand_parade)) == :evening(:bakers_hoist)
  expect after(served_but_for([:night(5), :night(9)]), :evening(each(Evening.all))) == :night(5)
}

test "the page opens on the evening before the night, and nothing is next once all are served" {
  expect first_waiting(served_but_for([:night(1), :evening(:grand_parade)]))
    == :evening(:grand_parade)
  expect first_waiting(served_but_for([:night(100), :night(7)])) == :night(7)
  expect first_waiting(served_but_for([])) is none
  expect after(served_but_for([]), each(whole_menu)) is none
}
