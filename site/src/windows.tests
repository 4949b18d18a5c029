// The windows that layouts are tested in. test/large_text.py uses the same sizes, and fails if they
// stop including each side of every size at which the styles change.
import json { Json }

data Sizes { widths: List<Int>, heights: List<Int> }
Sizes is Json

const sizes_text: Str = embed "../../test/windows.json"

// Each width with each height, from 320 by 480 either way up.
pub fn every_window() -> List<(Int, Int)> {
  sizes = json.try_decode<Sizes>(sizes_text) else panic("windows.json has widths and heights")
  sizes.widths
    .flat_map(width => sizes.heights.map(height => (width, height)))
    .filter(((width, height)) => max(width, height) >= 480)
}

expect every_window().has((320, 480)) and every_window().has((480, 320))
expect not every_window().has((479, 479))
