// Reads records back from the text that a browser has saved, which may be damaged.
import json
import ./progress { Progress, SpiceCount }

// This is none if the text isn't records at all.
//
// It takes two readers. Progress's own accepts all that's sound, even text with no "spices" in it,
// but refuses the lot for one bad record. `salvage` goes record by record, so it needs some.
pub fn parse(text: Str) -> Progress? { json.try_decode<Progress>(text) else salvage(text) }

fn salvage(text: Str) -> Progress? {
  leniency = json.Options { allow_duplicates: true, keep_deeper_raw: true }
  saved = json.parse_with(text, leniency) catch _ { return none }
  members = try saved.at("spices").as_object()
  sound_records(members.map(member => (Text(member.name), whole_number(member.value))))
}

fn whole_number(value: json.Node) -> Int? {
  if value.value() is not :number(_) { return none }
  value.decimal(Int.min_value(), Int.max_value(), 0) catch _ { return none }
}

// Each entry is a key, with what's saved under it if that's a whole number.
fn sound_records(entries: [(Text, Int?)]) -> Progress {
  // No damaged record costs a street its supper.
  claim every entry in entries {
    if entry.1 is some(spices) and 0 <= spices <= 3 {
      result.spices.get(entry.0) is some(kept) and kept >= spices
    }
  }

  // Nor does it give one a supper that it never had.
  claim every key, kept in result.spices {
    any entry in entries { entry.0 == key and entry.1 == kept }
  }

  var progress = Progress {}
  for (key, number) in entries {
    spices = SpiceCount.of(number else continue) else continue
    progress.spices[key] = max(spices, progress.spices.get(key) else 0)
  }

  progress
}
