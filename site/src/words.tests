import ./rules/night/seeds { night_order }

fn shapes_in(hint: Str) -> Text {
  ["short", "long", "low", "tall"].filter(word => hint.lower_ascii().contains(word)).join(" ")
}

expect shapes_in(night_hint(Toss { reach: 12, height: 18 })) == "short tall"
expect shapes_in(night_hint(Toss { reach: 18, height: 13 })) == "long"
expect shapes_in(night_hint(Toss { reach: 17, height: 12 })) == "low"
expect shapes_in(night_hint(Toss { reach: 13, height: 17 })) == ""

test "every night order's hint says something true of its cook's toss, and gives no numbers" {
  number = each(1..=100)
  (hint, toss) = (introduction(:night(number)), night_order(number).recipe.toss)
  truths = [
    ("short", toss.reach <= 12),
    ("long", toss.reach >= 18),
    ("low", toss.height <= 12),
    ("tall", toss.height >= 18),
  ]
  expect shapes_in(hint) == truths.filter(truth => truth.1).map(truth => truth.0).join(" ")
  expect shapes_in(hint) != "" and not hint.bytes.any(byte => byte.is_digit())

  // The dock's tests show that there's room for Bell Alley's.
  expect hint.char_count() < evening_hint(:bell_alley).char_count()
}
