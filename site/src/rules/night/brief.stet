// What each night order is meant to be like, before it has a street.
import ../toss { Notch }
import ../traffic { Carrier }

pub const night_orders = 100

pub type Number = Int where 1 <= it <= night_orders

// The notches that a cook's toss may be drawn from.
pub table Band | least: Notch | most: Notch {
  short        | 7            | 12
  low          | 3            | 12
  middling     | 13           | 17
  long         | 18           | 27
  tall         | 18           | 28
}

// Something that a way across does.
pub type Feat = rides(Carrier) | folds_backward | goes_over | goes_under

pub data Theme { reach: Band, height: Band, feat: Feat }

// Every ten orders have each of these once.
const themes = [
  Theme { reach: :long, height: :middling, feat: :rides(:bus) },
  Theme { reach: :middling, height: :low, feat: :goes_under },
  Theme { reach: :short, height: :tall, feat: :folds_backward },
  Theme { reach: :long, height: :low, feat: :goes_under },
  Theme { reach: :middling, height: :tall, feat: :goes_over },
  Theme { reach: :short, height: :low, feat: :rides(:tuk_tuk) },
  Theme { reach: :long, height: :tall, feat: :rides(:skytrain) },
  Theme { reach: :short, height: :middling, feat: :rides(:bystander) },
  Theme { reach: :long, height: :low, feat: :rides(:bicycle) },
  Theme { reach: :short, height: :tall, feat: :rides(:hoist) },
]

// Each ten steps through the themes differently, so a number's last digit gives nothing away.
pub fn theme_of(number: Number) -> Theme {
  (ten, place) = ((number - 1) / 10, (number - 1) % 10)
  themes[(place * [1, 3, 7, 9][ten % 4] + ten) % 10]
}

// How many jumps the cook's way takes, counting the toss.
pub table jumps_for(number: Number) -> Int {
  1..=4   => 3
  5..=22  => 4
  23..=38 => 5
  39..=64 => 6
  65..=84 => 7
  else    => 8
}

test "each ten has every theme" {
  ten = each(0..10)
  expect Set.of(List.filled_by(10, place => theme_of(ten * 10 + place + 1))).size == themes.size
}
