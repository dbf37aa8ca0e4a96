// Orders that are tried on a copy of the game, and can be taken back.
import ./orders { Order }
import ./settlement { Settlement }

// Taking an order back gives the others again, from the latest checkpoint. Without those, a long
// plan would be slow, and with one for every order, it would fill the memory.
const orders_per_checkpoint = 64

pub type Plan {
  pub readonly orders: List<Order> = [],
  // The game as it would be with those orders given.
  pub readonly settlement: Settlement,
  // The game before the first order, and before each `orders_per_checkpoint` more.
  checkpoints: List<Frozen<Settlement>>,
}

pub fn Plan.new(game: Settlement) -> Plan {
  Plan { settlement: game, checkpoints: [Frozen.of(game)] }
}

// An order that's refused isn't part of the plan.
pub fn Plan.add(edit self, order: Order) {
  @settlement.obey(order)
  @orders.push(order)
  if @orders.size % orders_per_checkpoint == 0 { @checkpoints.push(Frozen.of(@settlement)) }
}

// Takes back the last order, as if it had never been given.
pub fn Plan.take_back(edit self) {
  require not @orders.is_empty()

  _ = @orders.pop()
  latest = @orders.size / orders_per_checkpoint
  @checkpoints.truncate(latest + 1)
  @settlement = @checkpoints[latest].value
  for order in @orders[latest * orders_per_checkpoint..] {
    @settlement.obey(order) catch _ { panic("it was accepted before") }
  }
}
