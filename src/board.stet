// The drawing board: a plan, and how the day will end without it and with it.
import ./forecast { Forecast }
import ./orders { Order }
import ./plan { Plan }
import ./settlement { Settlement }

pub type Board {
  pub readonly plan: Plan,
  pub readonly without_plan: Forecast,
  pub readonly with_plan: Forecast,
}
  // Neither forecast is ever out of date.
  claim identical(@without_plan, Forecast(@plan.start()))
  claim identical(@with_plan, Forecast(@plan.settlement))
  claim every method { identical(@plan.start(), (old @plan).start()) }

pub fn Board.new(game: Settlement) -> Board {
  claim identical(result.plan.start(), game) and result.plan.orders.is_empty()

  tonight = Forecast(game)
  Board { plan: Plan(game), without_plan: tonight, with_plan: tonight }
}

pub fn Board.add(edit self, order: Order) {
  @plan.add(order)
  @with_plan = Forecast(@plan.settlement)
}

pub fn Board.take_back(edit self) {
  require not @plan.orders.is_empty()

  @plan.take_back()
  @with_plan = Forecast(@plan.settlement)
}
