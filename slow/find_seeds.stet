// Prints the list for site/src/rules/night/seeds.stet, which is each order's first sound draft.
//
//     stet build slow/find_seeds.stet && tmp/find_seeds
import parallel
import /site/src/rules/night/brief { night_orders }
import /site/src/rules/night/inspection { first_sound_seed }

fn main() {
  seeds = parallel.filled_by(night_orders, index => first_sound_seed(index + 1))
  for ten in seeds.chunks(10) { Console.print(ten.map(seed => "{seed},").join(" ")) }
}
