// What has happened that should be heard. sound.stet has the tune for each.
import ../rules/game { Game, Place }
import ../rules/space { pixel }

const ticks_per_chime = 12

// A glint's height is in pixels, so the tune rises and falls with the jump.
pub type Cue = leap | glint(height: Int) | landing | spice | fall | supper

pub type Cues { waiting: List<Cue> = [] }

pub fn Cues.new() -> Cues { Cues {} }

pub fn Cues.note_spice(edit self) { @waiting.push(:spice) }
pub fn Cues.note_move(edit self, to: Place) { @waiting.push(cue_for(to)) }

pub fn Cues.note_tick(edit self, game: Game) {
  if game.place is :flying(_) and game.time % ticks_per_chime == 0 {
    @waiting.push(:glint(game.position().y / pixel))
  }
}

pub fn Cues.take_all(edit self) -> List<Cue> { replace(edit @waiting, []) }

table cue_for(place: Place) -> Cue {
  :flying(_)            => :leap
  :riding(_) or :in_wok => :landing
  :returning(_, _)      => :fall
  :on_plate             => :supper
}
