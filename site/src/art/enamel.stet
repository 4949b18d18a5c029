// The colors that everything is glazed in.

pub data Color { red: F64, green: F64, blue: F64 }

pub const ink = rgb(0x2c3547)
pub const cream = rgb(0xfff9e9)
pub const mint = rgb(0xa5dcc3)
pub const jade = rgb(0x3fae92)
pub const teal = rgb(0x27626e)
pub const rose = rgb(0xf3aeb0)
pub const berry = rgb(0xe05c78)
pub const plum = rgb(0x75587f)
pub const butter = rgb(0xfce5a3)
pub const gold = rgb(0xf7c142)
pub const steel = rgb(0xdce6e8)
pub const wood = rgb(0xb98457)

pub fn rgb(hex: Int) -> Color {
  Color { red: F64(hex >> 16), green: F64((hex >> 8) & 255), blue: F64(hex & 255) }
}

pub fn Color.mixed(self, other: Color, share: F64) -> Color {
  Color {
    red: @red + (other.red - @red) * share,
    green: @green + (other.green - @green) * share,
    blue: @blue + (other.blue - @blue) * share,
  }
}

pub fn Color.css(self) -> Text { "rgb({@red.round()} {@green.round()} {@blue.round()})" }
