// The game's styles. Color never says anything that a letter or a word doesn't say too.
import extra/tui { Style }

pub const plain = Style {}
pub const heading = Style { bold: true }
pub const muted = Style { color: :numbered(245) }
pub const hull = Style { color: :numbered(240) }
