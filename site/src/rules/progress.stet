// Which suppers have been served. This is what the browser keeps between visits.
import json { Json }
import ./menu { Order, evening_menu }

pub type SpiceCount = Int where 0 <= it <= 3

// The most spices that each order has arrived with, by the order's key.
pub data Progress { spices: Map<Text, SpiceCount> = Map() }
pub Progress is Json

// This is none for an order that hasn't been served.
pub fn Progress.best(self, order: Order) -> SpiceCount? { @spices.get(order.key()) }

pub fn Progress.record(edit self, order: Order, spices: SpiceCount) {
  // A plainer supper never replaces a better one, and no other street's record changes.
  claim @best(order) == max(spices, (old self).best(order) else 0)
  claim every other: Order { other == order or @best(other) == (old self).best(other) }

  @spices[order.key()] = max(spices, @best(order) else 0)
}

pub fn Progress.first_waiting(self) -> Order? {
  evening_menu.first_where(order => @best(order) is none)
}

// Where to go once `order` has been served.
pub fn Progress.next_after(self, order: Order) -> Order? {
  // The evening ends just when everyone has eaten, in whatever order that was.
  claim (result is none) == (every other in evening_menu { @best(other) is not none })

  waiting = try @first_waiting()
  if order is :evening(evening) and evening.next() is some(next) { :evening(next) } else { waiting }
}

pub fn Progress.served_count(self, orders: [Order]) -> Int {
  orders.count(order => @best(order) is not none)
}

pub fn Progress.spice_count(self, orders: [Order]) -> Int {
  orders.sum(order => Int(@best(order) else 0))
}
