// What a street has in it.
import ./space { Spot, Vector, pixel, pixels }
import ./traffic { Tray }

// Every street begins at the same wok.
pub const wok = pixels(190, 215)

pub const lantern_size = 52 * pixel

// A string of paper lanterns, one above another, which a jump has to go over or under.
pub data Lanterns { bottom: Spot, count: u8 }

pub fn Lanterns.covers(self, point: Vector) -> Bool {
  (point.x - @bottom.x).abs() <= lantern_size / 2
    and @bottom.y <= point.y <= @bottom.y + Int(@count) * lantern_size
}

pub type Spice = garlic | chilli | lime

const gathering_reach = 36 * pixel

// A spice that hangs in the air, for a jump to gather on its way past.
pub data Garnish { spice: Spice, at: Spot }

pub fn Garnish.is_near(self, point: Vector) -> Bool {
  claim result == is_within_reach(point, self)

  gap = point.minus(@at)
  gap.x * gap.x + gap.y * gap.y <= gathering_reach * gathering_reach
}

pub spec fn is_within_reach(point: Vector, garnish: Garnish) -> Bool {
  opaque
  (across, up) = (point.x - garnish.at.x, point.y - garnish.at.y)
  across * across + up * up <= 36 * pixel * 36 * pixel
}

pub data Street {
  trays: List<Tray>,
  plate: Spot,
  lanterns: List<Lanterns> = [],
  garnishes: List<Garnish> = [],
}
