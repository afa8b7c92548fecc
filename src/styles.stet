// What the colors mean, wherever they're used.
import extra/tui { Style }

pub const quiet = Style { dim: true }
pub const strong = Style { bold: true }
pub const route = Style { color: :green, bold: true }
pub const reading = Style { color: :yellow, bold: true }
pub const past_reading = Style { color: :yellow }
pub const gap = Style { color: :red }
pub const place = Style { color: :cyan }

// The first row is the live guess, and a point with no rank is out of reach.
pub fn rival(row: Size, rank: Size?) -> Style {
  if rank is none { quiet } else if row == 0 { route } else { Style { color: :magenta } }
}
