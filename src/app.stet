// The state of the interface, and what the player can do to it.
import ./geometry { Plot }

pub data App { cursor: Plot = Plot { sector: 0, deck: :outer } }

pub fn App.new() -> App { App {} }

pub fn App.move_around(edit self, sectors: Int) { @cursor = @cursor.turned(sectors) }

pub fn App.move_outward(edit self) { @cursor.deck = geometry.next_outward(@cursor.deck) }

pub fn App.move_inward(edit self) { @cursor.deck = geometry.next_inward(@cursor.deck) }
