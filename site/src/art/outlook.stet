// How far the gold jumps from one tray reach to either side of their rider, at any time in the
// cycle. The camera makes room for them all at once, so it needn't move as the dots change.
import ./point { in_pixels }
import ../rules/hop { jump_from }
import ../rules/survey { Survey }
import ../rules/traffic { cycle }

// At this rate it takes 16 calls. So even if it waits for a new survey, it's ready before the
// shortest toss lands.
const ticks_per_call = 60

pub data Outlook { behind: F64 = 0.0, ahead: F64 = 0.0, ticks_tried: Int = 0 }

// This can't skip ticks as the survey does, since a fluke onto the plate is gold too.
pub fn Outlook.extend(edit self, survey: Survey, tray: Int) {
  if not survey.is_complete() { return }

  end = min(@ticks_tried + ticks_per_call, cycle)
  for time in @ticks_tried..end {
    flight = jump_from(:tray(tray), survey.street, survey.toss, time)
    if survey.leads_onward(:tray(tray), flight.ending) {
      distance = in_pixels(flight.end().x - flight.arc.from.x)
      @behind = max(@behind, -distance)
      @ahead = max(@ahead, distance)
    }
  }

  @ticks_tried = end
}

pub fn Outlook.scaled(self, share: F64) -> Outlook {
  Outlook { ..self, behind: @behind * share, ahead: @ahead * share }
}
