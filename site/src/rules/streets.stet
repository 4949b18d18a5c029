// The layout of each street, in pixels.
import ./space { pixels }
import ./street { Garnish, Lanterns, Spice, Street }
import ./traffic { Carrier, Lap, Tray }

// The plate is a long way off, and a bus stretches the toss to it.
pub const bus_stop_lane = Street {
  trays: [
    vehicle(:bus, 360, 255, lap: 320, lead: 100),
    vehicle(:bus, 360, 255, lap: 320, lead: 260),
  ],
  plate: pixels(1110, 260),
  garnishes: [garnish(:garlic, 288, 407), garnish(:chilli, 845, 447), garnish(:lime, 1010, 385)],
}

// The plate is high up, and a rising hoist lifts the toss to it.
pub const bakers_hoist = Street {
  trays: [
    vehicle(:tuk_tuk, 320, 210, lap: 480, lead: 0),
    vehicle(:tuk_tuk, 320, 210, lap: 480, lead: 240),
    vehicle(:hoist, 850, 190, lap: 240, lead: 40),
  ],
  plate: pixels(1050, 570),
  garnishes: [garnish(:garlic, 730, 379), garnish(:chilli, 890, 530), garnish(:lime, 985, 697)],
}

// Lanterns screen the plate, so the way in is under them, and then backward off a bicycle.
pub const bell_alley = Street {
  trays: [
    vehicle(:tuk_tuk, 320, 245, lap: 480, lead: 0),
    vehicle(:bicycle, 1200, 175, lap: 480, lead: 100),
    vehicle(:bicycle, 1200, 175, lap: 480, lead: 340),
  ],
  plate: pixels(1000, 330),
  lanterns: [lanterns(910, 255, count: 7)],
  garnishes: [garnish(:garlic, 258, 407), garnish(:chilli, 585, 437), garnish(:lime, 1018, 395)],
}

// There are several ways through each half of the street, with an island between them.
pub const rush_hour = Street {
  trays: [
    vehicle(:tuk_tuk, 320, 190, lap: 320, lead: 0),
    vehicle(:bus, 560, 280, lap: 320, lead: 220),
    bystander(1300, 250),
    vehicle(:bicycle, 1720, 175, lap: 320, lead: 220),
    vehicle(:bicycle, 1720, 175, lap: 320, lead: 60),
    vehicle(:bus, 1600, 280, lap: 320, lead: 100),
    vehicle(:bicycle, 1100, 172, lap: 320, lead: 180),
    vehicle(:tuk_tuk, 1900, 195, lap: 480, lead: 120),
  ],
  plate: pixels(2420, 280),
  garnishes: [garnish(:garlic, 1035, 449), garnish(:chilli, 1625, 344), garnish(:lime, 2177, 449)],
}

// Only a low toss fits under the lanterns.
pub const lantern_market = Street {
  trays: [
    vehicle(:tuk_tuk, 320, 200, lap: 240, lead: 0),
    vehicle(:bus, 650, 235, lap: 240, lead: 120),
    bystander(1300, 190),
    vehicle(:tuk_tuk, 1480, 200, lap: 240, lead: 120),
  ],
  plate: pixels(1880, 250),
  lanterns: [
    lanterns(570, 365, count: 5),
    lanterns(1130, 385, count: 4),
    lanterns(1400, 345, count: 6),
    lanterns(1740, 360, count: 5),
  ],
  garnishes: [garnish(:garlic, 555, 318), garnish(:chilli, 1033, 353), garnish(:lime, 1750, 318)],
}

// The quick way is up to the train. A bus and a second hoist make a slower one.
pub const skytrain_road = Street {
  trays: [
    vehicle(:bicycle, 560, 180, lap: 240, lead: 0),
    vehicle(:hoist, 740, 190, lap: 240, lead: 60),
    vehicle(:skytrain, 960, 560, lap: 240, lead: 100),
    vehicle(:bus, 1040, 250, lap: 240, lead: 120),
    vehicle(:hoist, 1720, 190, lap: 240, lead: 20),
  ],
  plate: pixels(1950, 480),
  garnishes: [garnish(:garlic, 655, 366), garnish(:chilli, 876, 768), garnish(:lime, 1562, 746)],
}

// The way goes over one string of lanterns, and under the next.
pub const builders_yard = Street {
  trays: [
    vehicle(:hoist, 370, 190, lap: 240, lead: 0),
    vehicle(:hoist, 580, 320, lap: 240, lead: 160),
    bystander(850, 440),
    vehicle(:bus, 1050, 260, lap: 240, lead: 160),
    vehicle(:hoist, 1700, 190, lap: 240, lead: 60),
  ],
  plate: pixels(1900, 580),
  lanterns: [lanterns(715, 260, count: 7), lanterns(1540, 470, count: 4)],
  garnishes: [garnish(:garlic, 699, 804), garnish(:chilli, 1504, 429), garnish(:lime, 1819, 700)],
}

// This needs every shape of jump in turn.
pub const grand_parade = Street {
  trays: [
    vehicle(:bus, 340, 260, lap: 240, lead: 0),
    vehicle(:hoist, 1000, 190, lap: 240, lead: 120),
    vehicle(:skytrain, 1180, 560, lap: 240, lead: 160),
    bystander(2080, 400),
    vehicle(:bicycle, 2740, 175, lap: 480, lead: 260),
    vehicle(:bicycle, 2740, 175, lap: 480, lead: 20),
    vehicle(:tuk_tuk, 1220, 200, lap: 480, lead: 420),
  ],
  plate: pixels(2540, 330),
  lanterns: [lanterns(1890, 250, count: 6), lanterns(2450, 255, count: 8)],
  garnishes: [garnish(:garlic, 749, 452), garnish(:chilli, 1658, 752), garnish(:lime, 2163, 592)],
}

fn vehicle(carrier: Carrier, x: Int, y: Int, lap: Lap = 240, lead: Int = 0) -> Tray {
  Tray { carrier, home: pixels(x, y), lap, lead }
}

fn bystander(x: Int, y: Int) -> Tray { Tray { carrier: :bystander, home: pixels(x, y) } }

fn lanterns(x: Int, y: Int, count: u8 = 1) -> Lanterns { Lanterns { bottom: pixels(x, y), count } }

fn garnish(spice: Spice, x: Int, y: Int) -> Garnish { Garnish { spice, at: pixels(x, y) } }
