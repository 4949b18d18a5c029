import ./rules/night/seeds { night_order }

fn shapes_in(hint: Str) -> Text {
  ["short", "long", "low", "tall"].filter(word => hint.lower_ascii().contains(word)).join(" ")
}

expect shapes_in(night_hint(Toss { reach: 12, height: 18 })) == "short tall"
expect shapes_in(night_hint(Toss { reach: 18, height: 13 })) == "long"
expect shapes_in(night_hint(Toss { reach: 17, height: 12 })) == "low"
expect shapes_in(night_hint(Toss { reach: 13, height: 17 })) == ""

test "every night order's hint says something of the cook's toss, and gives no numbers" {
  hint = night_hint(night_order(each(1..=100)).recipe.toss)
  expect shapes_in(hint) != "" and not hint.bytes.any(byte => byte.is_digit())
}
