import ./flight { road_level }
import ./traffic { cycle }

test "every recipe reaches the plate with all three spices" {
  expect is_served_with_every_spice(each(whole_menu))
}

test "no jump of a recipe needs better timing than a sixth of a second either way" {
  order = each(whole_menu)
  for jump in 0..recipe_for(order).times.size {
    for slip in [-10, 10] {
      var sloppy = recipe_for(order)
      sloppy.times[jump] += slip
      expect sloppy.play(order.street()).place == :on_plate
    }
  }
}

test "a recipe still works for someone who misses every vehicle once" {
  order = each(whole_menu)
  var late = recipe_for(order)
  for jump in 0..late.times.size { late.times[jump] += (jump + 1) * cycle }
  expect late.play(order.street()).place == :on_plate
}

test "no street can be crossed by the toss alone" (order: Order, toss: Toss, time: u8) {
  expect Recipe { toss, times: [time] }.play(order.street()).place != :on_plate
}

test "every tray stays above the height at which a jump has fallen" {
  for tray in each(whole_menu).street().trays {
    expect min(tray.home.y, tray.far_end().y) > road_level
  }
}

expect Evening.bus_stop_lane.next() == Evening.bakers_hoist
expect Evening.grand_parade.next() is none

test "a recipe that only just makes a jump still gets across, but has a fluke" {
  order = each(Order.night(1), :night(100))
  var late = recipe_for(order)
  last = late.times.size - 1
  while late.play(order.street()).place == :on_plate { late.times[last] += 1 }
  for ticks_to_spare in 0..=4 {
    late.times[last] -= 1
    expect late.play(order.street()).place == :on_plate
    expect late.has_no_fluke(order.street()) == (ticks_to_spare == 4)
  }
}
