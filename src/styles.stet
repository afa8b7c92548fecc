// What the colors mean, wherever they're used.
import extra/tui { Color, Style }
import ./verdicts { Verdict }

pub const quiet = Style { dim: true }
pub const strong = Style { bold: true }
pub const route = Style { color: :green, bold: true }
pub const reading = Style { color: :yellow, bold: true }
pub const past_reading = Style { color: :yellow }
pub const gap = Style { color: :red }
pub const overturn = Style { color: :red, bold: true }
pub const mistaken = Style { color: :red, reverse: true }
pub const missed = Style { color: :magenta }
pub const place = Style { color: :cyan }

// The first row is the live guess, and a point with no rank is out of reach.
pub fn rival(row: Size, rank: Size?) -> Style {
  if rank is none { quiet } else if row == 0 { route } else { Style { color: :magenta } }
}

const trail_colors: [Color; 5] = [:blue, :green, :magenta, :cyan, :yellow]

// The timeline's color for a trail, by its index.
pub fn trail(index: Size) -> Style { Style { color: trail_colors[index % trail_colors.size] } }

pub table verdict(outcome: Verdict) -> Style {
  :right => Style { color: :green }
  :again => Style { color: :blue, bold: true }
  :late  => Style { color: :yellow }
  :wrong => Style { color: :red, bold: true }
}
