import ../helpers { survey_of }
import ../space { pixels }

fn first_draft_with(number: Number, flaw: Flaw?) -> Draft {
  var seed = 0
  loop {
    if draft(number, seed) is some(drafted) and flaw_in(number, drafted) == flaw { return drafted }
    seed += 1
  }
}

test "a sound draft is spoiled by a spice out of reach, no lanterns, or a jump that's barely made" {
  sound = first_draft_with(1, none)
  expect draft(1, first_sound_seed(1)) == sound

  var spoiled = copy sound
  spoiled.street.garnishes[0].at = pixels(100, 700)
  expect flaw_in(1, spoiled) == :misses
  spoiled.street.garnishes[0].at = sound.street.plate
  expect flaw_in(1, spoiled) == :untidy
  expect flaw_in(1, Draft { ..sound, street: Street { ..sound.street, lanterns: [] } }) == :dull

  var late = copy sound
  while flaw_in(1, late) is none { late.recipe.times[2] += 1 }
  expect flaw_in(1, late) == :fiddly
}

test "a draft that the untouched toss crosses is turned down" {
  set_time_limit(120s)
  expect not survey_of(first_draft_with(2, :needs_no_aim).street, Toss {}).is_dead_end(:wok)
}
