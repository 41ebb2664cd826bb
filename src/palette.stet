// The screen's colors. Each flight has its own, and a number for terminals without any.
import extra/tui { Color, Style }

pub const plain = Style {}
pub const faint = Style { dim: true }
pub const strong = Style { bold: true }
pub const alarm = Style { color: :red, bold: true }
pub const success = Style { color: :green, bold: true }

const flight_colors: [Color; 5] = [:cyan, :yellow, :magenta, :numbered(12), :numbered(208)]

pub fn flight(index: Size) -> Style {
  Style { color: flight_colors[index % flight_colors.size], bold: true }
}

pub fn reversed(style: Style) -> Style { Style { ..style, reverse: true } }
