import ./menu { Order, recipe_for }
import ./street { Street }
import ./survey { Survey }
import ./toss { Toss }

// Most tosses get nowhere on a night order, so there half of the generated ones are moved to within
// three notches of the cook's.
pub fn likely_toss(order: Order, toss: Toss) -> Toss {
  if order is :evening(_) or (toss.reach + toss.height) % 2 == 1 { return toss }
  cook = recipe_for(order).toss
  Toss.nearest(cook.reach + toss.reach % 7 - 3, cook.height + toss.height % 7 - 3)
}

pub fn survey_of(street: Street, toss: Toss) -> Survey {
  var survey = Survey(street, toss)
  while not survey.is_complete() { survey.extend() }
  survey
}
