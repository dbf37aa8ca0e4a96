// Orders that are tried on a copy of the game, and can be taken back.
import ./orders { Order }
import ./settlement { Settlement }

// Taking an order back gives the others again, from the latest checkpoint. Without those, a long
// plan would be slow, and with one for every order, it would fill the memory.
const orders_per_checkpoint = 64

pub type Plan {
  pub readonly orders: List<Order> = [],
  // The game as it would be with those orders given.
  pub readonly settlement: Settlement,
  // The game before the first order, and before each `orders_per_checkpoint` more.
  checkpoints: List<Frozen<Settlement>>,
}
  claim @checkpoints.size == @orders.size / orders_per_checkpoint + 1
  // The plan's game has had these orders, and no trace of any other.
  claim identical(@settlement, after_orders(@checkpoints[0].value, @orders))
  claim every at, checkpoint in @checkpoints {
    identical(
      checkpoint.value,
      after_orders(@checkpoints[0].value, @orders[..at * orders_per_checkpoint]),
    )
  }
  claim every method { identical(@start(), (old self).start()) }

// The game that the plan was begun on.
pub spec fn Plan.start(self) -> Settlement { @checkpoints[0].value }

pub spec fn after_orders(game: Settlement, orders: [Order]) -> Settlement {
  last = orders.last() else return game
  before = after_orders(game, orders[..orders.size - 1])
  with_order(before, last) catch _ { before }
}

// Claims can't call `obey` themselves, since it edits the game.
fn with_order(take game: Settlement, order: Order) -> Settlement {
  game.obey(order)
  game
}

pub fn Plan.new(game: Settlement) -> Plan {
  claim identical(result.start(), game) and result.orders.is_empty()

  Plan { settlement: game, checkpoints: [Frozen.of(game)] }
}

// An order that's refused isn't part of the plan.
pub fn Plan.add(edit self, order: Order) {
  claim @orders == if succeeds { old @orders + [order] } else { old @orders }
  claim if succeeds {
    @settlement.credits == old @settlement.credits - order.price(old @settlement.station)
  }

  @settlement = with_order(copy @settlement, order)
  @orders.push(order)
  if @orders.size % orders_per_checkpoint == 0 { @checkpoints.push(Frozen.of(@settlement)) }
}

// Takes back the last order, as if it had never been given.
pub fn Plan.take_back(edit self) {
  require not @orders.is_empty()
  claim @orders == (old @orders)[..(old @orders).size - 1]

  _ = @orders.pop()
  latest = @orders.size / orders_per_checkpoint
  @checkpoints.truncate(latest + 1)
  @settlement = @checkpoints[latest].value
  for done, order in @orders[latest * orders_per_checkpoint..] {
    invariant identical(
      @settlement,
      after_orders(@checkpoints[0].value, @orders[..latest * orders_per_checkpoint + done]),
    )

    @settlement = with_order(@settlement, order) catch _ { panic("it was accepted before") }
  }
}
