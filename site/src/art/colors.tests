// The colors that tests look for on a canvas. They're written out again here, so that a slip in the
// drawing code can't move them.
import test_tabs { TestColor }

pub const berry = TestColor { r: 224, g: 92, b: 120, a: 255 }
pub const chilli_red = TestColor { r: 229, g: 62, b: 68, a: 255 }
pub const cream = TestColor { r: 255, g: 249, b: 233, a: 255 }
pub const gold = TestColor { r: 247, g: 193, b: 66, a: 255 }
pub const ink = TestColor { r: 44, g: 53, b: 71, a: 255 }
pub const jade = TestColor { r: 63, g: 174, b: 146, a: 255 }
pub const lime_green = TestColor { r: 181, g: 217, b: 119, a: 255 }
pub const steel = TestColor { r: 220, g: 230, b: 232, a: 255 }
pub const stem_green = TestColor { r: 134, g: 209, b: 90, a: 255 }
