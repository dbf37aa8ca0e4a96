// The game's styles. Color never says anything that a letter or a word doesn't say too.
import extra/tui { Style }
import ./rooms { Kind }

pub const plain = Style {}
pub const heading = Style { bold: true }
pub const muted = Style { color: :numbered(245) }
pub const hull = Style { color: :numbered(239) }
pub const good = Style { color: :numbered(77) }
pub const stars = Style { color: :numbered(250) }
pub const people = Style { color: :numbered(227), bold: true }
pub const water = Style { color: :numbered(39) }
pub const tank = Style { color: :numbered(81), background: :numbered(18) }
pub const cursor = Style { reverse: true, bold: true }
pub const warning = Style { color: :numbered(214), bold: true }
pub const danger = Style { color: :numbered(196), bold: true }

// A cell that's filled from the bottom, by how many eighths are full.
pub const bars = [" ", "▁", "▂", "▃", "▄", "▅", "▆", "▇", "█"]

pub table of_room(kind: Kind) -> Style {
  :home    => Style { color: :numbered(180) }
  :farm    => Style { color: :numbered(77) }
  :canteen => Style { color: :numbered(209) }
  :hall    => Style { color: :numbered(177) }
}

// A room's tile in the picture.
pub table of_sign(kind: Kind) -> Style {
  :home    => Style { color: :numbered(230), background: :numbered(101) }
  :farm    => Style { color: :numbered(194), background: :numbered(28) }
  :canteen => Style { color: :numbered(224), background: :numbered(130) }
  :hall    => Style { color: :numbered(225), background: :numbered(91) }
}

pub table of_percent(percent: Int) -> Style {
  80..=100 => good
  50..=79  => warning
  else     => danger
}
