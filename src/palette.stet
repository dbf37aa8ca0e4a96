// The game's styles. Color never says anything that a letter or a word doesn't say too.
import extra/tui { Style }
import ./rooms { Kind }

pub const plain = Style {}
pub const heading = Style { bold: true }
pub const muted = Style { color: :numbered(245) }
pub const hull = Style { color: :numbered(240) }
pub const good = Style { color: :numbered(77) }
pub const stars = Style { color: :numbered(250) }
pub const people = Style { color: :numbered(227), bold: true }
pub const water = Style { color: :numbered(39) }
pub const warning = Style { color: :numbered(214), bold: true }
pub const danger = Style { color: :numbered(196), bold: true }

pub table of_room(kind: Kind) -> Style {
  :home    => Style { color: :numbered(180) }
  :farm    => Style { color: :numbered(77) }
  :canteen => Style { color: :numbered(209) }
  :hall    => Style { color: :numbered(177) }
}

pub table of_percent(percent: Int) -> Style {
  80..=100 => good
  50..=79  => warning
  else     => danger
}
