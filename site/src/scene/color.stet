// The colors that several parts of the picture share, and a way to blend others.

// In style.css, ink is --earth and gold is --gold. Its --cream is a little darker than this one.
pub const ink = "#1d1712"
pub const faint_ink = "rgb(29 23 18 / 0.55)"
pub const cream = "#fff6e4"
pub const gold = "#ffd23f"

pub data Color { red: F64, green: F64, blue: F64 }

pub fn hex(code: u32) -> Color {
  Color { red: F64((code >> 16) & 0xff), green: F64((code >> 8) & 0xff), blue: F64(code & 0xff) }
}

// An amount of 0 gives this color, and 1 gives the other.
pub fn Color.toward(self, other: Color, amount: F64) -> Color {
  share = amount.clamp(0.0, 1.0)
  Color {
    red: @red + (other.red - @red) * share,
    green: @green + (other.green - @green) * share,
    blue: @blue + (other.blue - @blue) * share,
  }
}

pub fn Color.css(self, alpha: F64 = 1.0) -> Text {
  "rgb({@red.round()} {@green.round()} {@blue.round()} / {alpha.to_fixed(3)})"
}

expect hex(0x204060).toward(hex(0x60_4020), 0.25).css(0.5) == "rgb(48 64 80 / 0.500)"
