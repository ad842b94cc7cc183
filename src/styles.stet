// What each colour means. Nothing is told by colour alone.
import extra/tui { Style }

pub const usual = Style {}
pub const strong = Style { bold: true }
pub const muted = Style { dim: true }
pub const selected = Style { reverse: true }
pub const good = Style { color: :green }
pub const ordered = Style { color: :green, bold: true }
pub const caution = Style { color: :yellow }
pub const bad = Style { color: :red }
pub const obstacle = Style { color: :cyan }
