// Short ways for tests to name a plot.
import random { Rng }
import ./geometry { Deck, Plot, Sector }

pub fn inner(sector: Sector) -> Plot { Plot { sector, deck: :inner } }

pub fn middle(sector: Sector) -> Plot { Plot { sector, deck: :middle } }

pub fn outer(sector: Sector) -> Plot { Plot { sector, deck: :outer } }

pub fn rim(sector: Sector) -> Plot { Plot { sector, deck: :rim } }

// All 36 plots that a room can stand on. Tests with a fixed seed rely on how these are drawn.
pub fn shuffled_plots(edit rng: Rng) -> List<Plot> {
  var plots = List.filled_by(36, at => Plot { sector: at % 12, deck: Deck.all[at / 12] })
  rng.shuffle(edit plots)
  plots
}
