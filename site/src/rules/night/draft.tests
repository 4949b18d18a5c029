import ./brief { night_orders }

test "a draft has three spices, and a tray for every jump of its recipe but the last" (
  number: Number,
  seed: u32,
) {
  drafted = draft(number, seed) else return
  (street, jumps) = (drafted.street, drafted.recipe.times.size)
  expect street.garnishes.map(garnish => garnish.spice) == Spice.all
  expect jumps == jumps_for(number) and jumps - 1 <= street.trays.size <= jumps
}

test "every order has drafts whose recipe gets across with all three spices" {
  number = each(1..=night_orders)
  expect List.filled_by(200, seed => seed).any(seed => {
    drafted = draft(number, seed) else return false
    game = drafted.recipe.play(drafted.street)
    game.place == :on_plate and game.seasoning.size == 3
  })
}
