// Prints the list for site/src/rules/night/seeds.stet. It takes about three minutes on four cores.
//
//     stet build slow/find_seeds.stet && tmp/find_seeds
import parallel
import /site/src/rules/night/brief { Number, night_orders }
import /site/src/rules/night/draft { draft }
import /site/src/rules/night/inspection { first_sound_seed }
import /site/src/rules/survey { has_sure_way }
import /site/src/rules/toss { Toss, notches }

// No toss may have a sure way across more orders in a row than this.
const longest_streak = 4

fn main() {
  var seeds = parallel.filled_by(night_orders, index => first_sound_seed(index + 1))
  var streaks = List.filled(notches * notches, 0)
  for number in 1..=night_orders {
    edit seed = seeds[number - 1]
    var next = streaks_after(number, seed, streaks)
    while next.any(streak => streak > longest_streak) {
      seed = first_sound_seed(number, from: seed + 1)
      next = streaks_after(number, seed, streaks)
    }

    streaks = next
  }

  for ten in seeds.chunks(10) { Console.print(ten.map(seed => "{seed},").join(" ")) }
}

// How many orders in a row each toss has crossed, once this one is added.
fn streaks_after(number: Number, seed: Int, streaks: [Int]) -> List<Int> {
  drafted = draft(number, seed) else panic("a sound seed has a draft")
  parallel.filled_by(streaks.size, index => {
    toss = Toss { reach: index / notches + 1, height: index % notches + 1 }
    if has_sure_way(drafted.street, toss) { streaks[index] + 1 } else { 0 }
  })
}
