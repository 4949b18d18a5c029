// Which suppers have been served. This is what the browser keeps between visits.
import json { Json }
import ./menu { Evening, Order, menu_is_in_order, place_of, whole_menu }
import ./night/brief { Number, night_orders }

pub type SpiceCount = Int where 0 <= it <= 3

// The most spices that each order has arrived with, by the order's key.
pub data Progress { spices: Map<Text, SpiceCount> = Map() }
pub Progress is Json

// Reads what a browser has saved. This is none if that isn't records at all.
pub fn Progress.from_saved(text: Str) -> Progress? {
  json.try_decode<Progress>(text) else salvage(text)
}

fn salvage(text: Str) -> Progress? {
  leniency = json.Options { allow_duplicates: true, keep_deeper_raw: true }
  saved = json.parse_with(text, leniency) catch _ { return none }
  members = try saved.at("spices").as_object()
  sound_records(members.map(member => (Text(member.name), whole_number(member.value))))
}

fn whole_number(value: json.Node) -> Int? {
  if value.value() is not :number(_) { return none }
  value.decimal(Int.min_value(), Int.max_value(), 0) catch _ { return none }
}

// Each entry is a key, with what's saved under it if that's a whole number.
fn sound_records(entries: [(Text, Int?)]) -> Progress {
  // No damaged record costs a street its supper.
  claim every entry in entries {
    if entry.1 is some(spices) and 0 <= spices <= 3 {
      result.spices.get(entry.0) is some(kept) and kept >= spices
    }
  }

  // Nor does it give one a supper that it never had.
  claim every key, kept in result.spices {
    any entry in entries { entry.0 == key and entry.1 == kept }
  }

  var progress = Progress {}
  for (key, number) in entries {
    spices = SpiceCount.of(number else continue) else continue
    progress.spices[key] = max(spices, progress.spices.get(key) else 0)
  }

  progress
}

// This is none for an order that hasn't been served.
pub fn Progress.best(self, order: Order) -> SpiceCount? { @spices.get(order.key()) }

pub fn Progress.record(edit self, order: Order, spices: SpiceCount) {
  // A plainer supper never replaces a better one, and no other street's record changes.
  claim @best(order) == max(spices, (old self).best(order) else 0)
  claim every other: Order { other == order or @best(other) == (old self).best(other) }

  // Nothing that was saved is lost or lowered, even under a name that this build doesn't know.
  claim every key, before in old @spices { @spices.get(key) is some(after) and after >= before }

  @spices[order.key()] = max(spices, @best(order) else 0)
}

// Takes in another browser's suppers, as if each had just been served here.
pub fn Progress.merge(edit self, carried: Progress) {
  // A street takes the record that's carried in, unless it has a better one already.
  claim every order: Order {
    @best(order) == better((old self).best(order), carried.best(order))
  }

  // However old the code is, nothing that was saved is lost or lowered.
  claim every key, before in old @spices { @spices.get(key) is some(after) and after >= before }

  proof menu_is_in_order()
  for place, order in whole_menu {
    invariant every other: Order {
      @best(other) == better(
        (old self).best(other),
        if place_of(other) < place { carried.best(other) } else { none },
      )
    }

    if carried.best(order) is some(spices) { @record(order, spices) }
  }
}

spec fn better(here: SpiceCount?, there: SpiceCount?) -> SpiceCount? {
  match (here, there) {
    (some(ours), some(theirs)) => max(ours, theirs)
    (none, _) => there
    (_, none) => here
  }
}

fn Progress.is_waiting(self, order: Order) -> Bool { @best(order) is none }

// The evening's streets come before the night's.
pub fn Progress.first_waiting(self) -> Order? {
  claim match result {
    some(:evening(evening)) => @is_waiting(:evening(evening)) and every other: Evening {
      Int(other) >= Int(evening) or not @is_waiting(:evening(other))
    }
    some(:night(number)) => @is_waiting(:night(number))
      and @has_served_the_evening()
      and every other: Number { other >= number or not @is_waiting(:night(other)) }
    none => every other: Order { not @is_waiting(other) }
  }

  evening = Evening.all.first_where(evening => @is_waiting(:evening(evening)))
  if evening is some(found) { :evening(found) } else { @waiting_night_after(0) }
}

// Where to go once `order` has been served.
pub fn Progress.next_after(self, order: Order) -> Order? {
  // The game ends just when everyone has eaten, in whatever order that was.
  claim (result is none) == (every other: Order { @best(other) is not none })

  // The evening leads into the night just when all of it has been served.
  claim if order is :evening(_) and result is some(next) {
    (next is :night(_)) == @has_served_the_evening()
  }

  // Going from the evening to the night, or back, is to the first that's waiting there.
  claim if result is some(next) and (next is :night(_)) != (order is :night(_)) {
    result == @first_waiting()
  }

  // Nobody is sent to a night order that's served, or from one to any street that is.
  claim if result is some(next) and (order is :night(_) or next is :night(_)) { @is_waiting(next) }

  // From a night order, none that's waiting is skipped, going up and round from 100 to 1.
  claim if order is :night(number) {
    every other: Number {
      not @is_waiting(:night(other))
        or (result is some(:night(next)) and steps_up(number, next) <= steps_up(number, other))
    }
  }

  waiting = try @first_waiting()
  match order {
    :night(number) => @waiting_night_after(number) else @waiting_night_after(0) else waiting
    :evening(evening) if waiting is :evening(_) and evening.next() is some(next) => :evening(next)
    :evening(_) => waiting
  }
}

fn Progress.waiting_night_after(self, number: Size) -> Order? {
  for later in number + 1..=night_orders {
    if @is_waiting(:night(later)) { return :night(later) }
  }

  none
}

spec fn Progress.has_served_the_evening(self) -> Bool {
  every evening: Evening { not @is_waiting(:evening(evening)) }
}

spec fn steps_up(from: Int, to: Int) -> Int {
  if to > from { to - from } else { to + 100 - from }
}

pub fn Progress.served_count(self, orders: [Order]) -> Int {
  orders.count(order => @best(order) is not none)
}

pub fn Progress.spice_count(self, orders: [Order]) -> Int {
  orders.sum(order => Int(@best(order) else 0))
}
