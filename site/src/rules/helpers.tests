import ./menu { Order, recipe_for }
import ./toss { Toss }

// Most tosses get nowhere on a night order, so there half of the generated ones are moved to within
// three notches of the cook's.
pub fn likely_toss(order: Order, toss: Toss) -> Toss {
  if order is :evening(_) or (toss.reach + toss.height) % 2 == 1 { return toss }
  cook = recipe_for(order).toss
  Toss.nearest(cook.reach + toss.reach % 7 - 3, cook.height + toss.height % 7 - 3)
}
