// A browser's records as a line of text, which someone can send to another browser.
import ./menu { whole_menu }
import ./progress { Progress, SpiceCount }

const prefix = "supper"

// People keep their codes, so the menu's order mustn't change.
pub fn write(progress: Progress) -> Text {
  var code = Text(prefix)
  for order in whole_menu { code.push(mark_for(progress.best(order))) }
  code
}

table mark_for(record: SpiceCount?) -> Ascii {
  none         => 'x'
  some(spices) => '0' + u8(spices)
}

// The records in a code that may have been mangled on its way, or none if it isn't a code.
pub fn parse(text: Str) -> Progress? {
  code = tidied(text)
  marks = try code.strip_prefix(prefix)
  if marks.size != whole_menu.size { return none }

  var carried = Progress {}
  for place, order in whole_menu {
    match marks[place] {
      'x' => continue
      '0'..='3' => carried.record(order, marks[place] - '0')
      else => return none
    }
  }

  carried
}

fn tidied(text: Str) -> Text {
  var kept = ""
  for character in text.chars {
    if not is_gap(character) { kept.push_char(character.lower_ascii()) }
  }

  kept
}

// Unicode doesn't count its zero-width spaces as white space, but mail may wrap a long word with
// one.
fn is_gap(character: Char) -> Bool { character.is_space() or character is '\u{200b}' | '\u{feff}' }
