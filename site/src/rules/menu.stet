// The orders, each of which has a street to cross and a diner who is waiting.
import ./night/brief { Number, night_orders }
import ./night/owls { owl_for }
import ./night/seeds { night_order }
import ./recipe { Recipe }
import ./street { Spice, Street }
import ./streets
import ./toss { Notch, Toss }

pub table Evening | title: Str       | diner: Str                       | street: Street {
  bus_stop_lane   | "Bus Stop Lane"  | "Auntie Noi"                     | streets.bus_stop_lane
  bakers_hoist    | "Baker’s Hoist"  | "Mr. Lek, the baker"             | streets.bakers_hoist
  bell_alley      | "Bell Alley"     | "Ploy, the piano tuner"          | streets.bell_alley
  rush_hour       | "Rush Hour"      | "Inspector Chai"                 | streets.rush_hour
  lantern_market  | "Lantern Market" | "Madame Dao, who tells fortunes" | streets.lantern_market
  skytrain_road   | "Skytrain Road"  | "Fah, the stargazer"             | streets.skytrain_road
  builders_yard   | "Builders’ Yard" | "Big Somchai, the foreman"       | streets.builders_yard
  grand_parade    | "Grand Parade"   | "The cook’s mother"              | streets.grand_parade
}

pub fn Evening.number(self) -> Int { Int(self) + 1 }
pub fn Evening.next(self) -> Evening? { Evening.all.get(@number()) }

pub type Order = evening(Evening) | night(Number)

pub const evening_menu = Evening.all.map(evening => Order.evening(evening))
pub const night_menu = List.filled_by(night_orders, index => Order.night(index + 1))
pub const whole_menu = evening_menu + night_menu

// Where an order is on the whole menu, and so in a supper code.
pub spec fn place_of(order: Order) -> Int {
  match order {
    :evening(evening) => Int(evening)
    :night(number) => 7 + number
  }
}

pub proof fn menu_is_in_order() {
  claim whole_menu.size == 108
  claim every place in 0..108 { place_of(whole_menu[place]) == place }
  claim every order: Order { whole_menu[place_of(order)] == order }
}

pub fn Order.street(self) -> read Street {
  match self {
    :evening(evening) => evening.street
    :night(number) => night_order(number).street
  }
}

// Browsers have records under these, so they mustn't change.
pub table Order.key(self) -> Text {
  :evening(evening) => evening.name
  :night(number)    => "night_{number}"
}

pub table Order.title(self) -> Text {
  :evening(evening) => evening.title
  :night(number)    => "Night Order {number}"
}

pub table Order.diner(self) -> Str {
  :evening(evening) => evening.diner
  :night(number)    => owl_for(number).diner
}

// The cook's own way across each street.
pub table recipe_for(order: Order) -> Recipe {
  :evening(evening) => evening_recipe(evening)
  :night(number)    => night_order(number).recipe
}

table evening_recipe(evening: Evening) -> Recipe {
  :bus_stop_lane  => recipe(16, 22, [127, 297])
  :bakers_hoist   => recipe(17, 18, [95, 402, 518])
  :bell_alley     => recipe(10, 22, [385, 566, 916])
  :rush_hour      => recipe(15, 18, [224, 391, 500, 737, 1096, 1290])
  :lantern_market => recipe(20, 8, [110, 304, 420, 524, 686])
  :skytrain_road  => recipe(17, 21, [67, 418, 515, 693])
  :builders_yard  => recipe(15, 18, [174, 300, 630, 927, 1114, 1219])
  :grand_parade   => recipe(13, 22, [148, 299, 456, 609, 764, 1245])
}

fn recipe(reach: Notch, height: Notch, times: [Int]) -> Recipe {
  Recipe { toss: Toss { reach, height }, times }
}

fn is_served_with_every_spice(order: Order) -> Bool {
  game = recipe_for(order).play(order.street())
  game.place == :on_plate and Spice.all.all(spice => game.seasoning.has(spice))
}

// A night order's recipe also has to get there with no fluke.
fn is_crossed_by_its_recipe(order: Order) -> Bool {
  is_served_with_every_spice(order)
    and (order is :evening(_) or recipe_for(order).has_no_fluke(order.street()))
}

// The build plays every recipe to work this out.
const is_crossed = whole_menu.map(is_crossed_by_its_recipe)

pub proof fn every_street_can_be_crossed(order: Order) { claim is_crossed[place_of(order)] }
