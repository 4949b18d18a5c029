// Which suppers have been served. This is what the browser keeps between visits.
import json { Json }
import ./menu { Order, menu_is_in_order, place_of, whole_menu }

pub type SpiceCount = Int where 0 <= it <= 3

// The most spices that each order has arrived with, by the order's key.
pub data Progress { spices: Map<Text, SpiceCount> = Map() }
pub Progress is Json

// This is none for an order that hasn't been served.
pub fn Progress.best(self, order: Order) -> SpiceCount? { @spices.get(order.key()) }

pub fn Progress.record(edit self, order: Order, spices: SpiceCount) {
  // A plainer supper never replaces a better one, and no other street's record changes.
  claim @best(order) == max(spices, (old self).best(order) else 0)
  claim every other: Order { other == order or @best(other) == (old self).best(other) }

  // Nothing that was saved is lost or lowered, even under a name that this build doesn't know.
  claim every key, before in old @spices { @spices.get(key) is some(after) and after >= before }

  @spices[order.key()] = max(spices, @best(order) else 0)
}

// Takes in another browser's suppers, as if each had just been served here.
pub fn Progress.merge(edit self, carried: Progress) {
  // A street takes the record that's carried in, unless it has a better one already.
  claim every order: Order {
    @best(order) == better((old self).best(order), carried.best(order))
  }

  // However old the code is, nothing that was saved is lost or lowered.
  claim every key, before in old @spices { @spices.get(key) is some(after) and after >= before }

  proof menu_is_in_order()
  for place, order in whole_menu {
    invariant every other: Order {
      @best(other) == better(
        (old self).best(other),
        if place_of(other) < place { carried.best(other) } else { none },
      )
    }

    if carried.best(order) is some(spices) { @record(order, spices) }
  }
}

spec fn better(here: SpiceCount?, there: SpiceCount?) -> SpiceCount? {
  match (here, there) {
    (some(ours), some(theirs)) => max(ours, theirs)
    (none, _) => there
    (_, none) => here
  }
}

pub fn Progress.served_count(self, orders: [Order]) -> Int {
  orders.count(order => @best(order) is not none)
}

pub fn Progress.spice_count(self, orders: [Order]) -> Int {
  orders.sum(order => Int(@best(order) else 0))
}
