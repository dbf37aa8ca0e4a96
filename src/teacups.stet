// How much wobble the teacups can stand. Wobble is in thousandths of a g.

pub const rattle_limit = 15

pub fn rattle_at(wobble: Int) -> Bool { wobble > rattle_limit }
