// A browser's records as a line of text, which someone can send to another browser.
import ./menu { Order, menu_is_in_order, place_of, whole_menu }
import ./progress { Progress, SpiceCount }

const prefix = "supper"

spec fn mark_of(record: SpiceCount?) -> Int {
  if record is some(spices) { '0' + spices } else { 'x' }
}

spec fn is_code_for(code: [u8], progress: Progress) -> Bool {
  is_code(code)
    and every order: Order { code[6 + place_of(order)] == mark_of(progress.best(order)) }
}

spec fn is_code(code: [u8]) -> Bool {
  code.size == 114
    and code.starts_with("supper")
    and every at in 6..114 { code[at] is 'x' | '0'..='3' }
}

// People keep their codes, so the menu's order mustn't change.
pub fn write(progress: Progress) -> Text {
  claim is_code_for(result, progress)

  proof menu_is_in_order()
  var code = Text(prefix)
  for order in whole_menu { code.push(mark_for(progress.best(order))) }
  code
}

table mark_for(record: SpiceCount?) -> Ascii {
  none         => 'x'
  some(spices) => '0' + u8(spices)
}

// The records in a code that may have been mangled on its way, or none if it isn't a code.
pub fn parse(text: Str) -> Progress? { parse_exact(tidied(text)) }

fn parse_exact(code: Str) -> Progress? {
  claim (result is not none) == is_code(code)
  claim if result is some(carried) { is_code_for(code, carried) }

  proof menu_is_in_order()
  marks = try code.strip_prefix(prefix)
  if marks.size != whole_menu.size { return none }

  var carried = Progress {}
  for place, order in whole_menu {
    invariant every other: Order {
      if place_of(other) < place {
        marks[place_of(other)] == mark_of(carried.best(other))
      } else {
        carried.best(other) is none
      }
    }

    match marks[place] {
      'x' => continue
      '0'..='3' => carried.record(order, marks[place] - '0')
      else => return none
    }
  }

  carried
}

fn tidied(text: Str) -> Text {
  claim if is_code(text) { result == text }

  var kept = ""
  for character in text.chars {
    invariant if is_code(text) { kept + _rest == text }

    if not is_gap(character) { kept.push_char(character.lower_ascii()) }
  }

  kept
}

// Unicode doesn't count its zero-width spaces as white space, but mail may wrap a long word with
// one.
fn is_gap(character: Char) -> Bool { character.is_space() or character is '\u{200b}' | '\u{feff}' }

// Any browser's code is accepted, and has every one of its records. A new browser has none better,
// so `Progress.merge` leaves it with just those.
pub proof fn carries_every_record(progress: Progress) {
  claim parse(write(progress)) is some(carried) and have_same_records(carried, progress)
}

pub proof fn same_records_give_same_code(here: Progress, there: Progress) {
  claim if have_same_records(here, there) { write(here) == write(there) }

  prove every at in 6..114 { 6 + place_of(whole_menu[at - 6]) == at }
}

spec fn have_same_records(here: Progress, there: Progress) -> Bool {
  every order: Order { here.best(order) == there.best(order) }
}
