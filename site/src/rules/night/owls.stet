// The people who are still up, and take turns to send in the night orders.
import ./brief { Number }

pub table NightOwl | diner: Str                            | thanks: Str {
  nurse            | "Nurse Mali, on her break"            | "A strong pulse, and a lovely color. I’ll take it from here."
  watchman         | "Uncle Sak, the night watchman"       | "Nothing gets past me. Certainly not this."
  driver           | "Tong, who drives a taxi"             | "All that way without a meter? I’m in the wrong trade."
  singer           | "Miss Orn, the lounge singer"         | "Now that is how you make an entrance."
  student          | "Beam, who has an exam"               | "At last, a parabola that I understand."
  florist          | "Granny Bua, the garland maker"       | "The only flower that I’ve ever wanted to eat."
  ferryman         | "Captain Yai, of the last ferry"      | "A rough crossing, but all stems accounted for."
  printer          | "Khun Wit, the night editor"          | "Hold the front page. And pass the rice."
  boxer            | "Little Daeng, the boxer"             | "Light on its feet, and it packs a punch."
  sweeper          | "Pa Lamai, who sweeps the street"     | "And not one leaf on my road. Bless you."
  host             | "Nok, of the midnight radio"          | "This next bite goes out to the cook."
  father           | "Ton, whose baby won’t sleep"         | "A hot meal, and it didn’t make a sound."
  writer           | "Ajarn Pim, who writes ghost stories" | "Something green flew out of the dark. How delicious."
}

pub fn owl_for(number: Number) -> NightOwl { NightOwl.all[(number - 1) % NightOwl.all.size] }

test "at least twelve take turns, each with their own name and thanks" {
  first = each(1..=89)
  owls = List.filled_by(12, turn => owl_for(first + turn))
  expect Set.of(owls.map(owl => Text(owl.diner))).size == 12
  expect Set.of(owls.map(owl => Text(owl.thanks))).size == 12
}
