// Grows a full station, and times the drawing board's keys, and a very long plan.
import extra/term_ui as ui
import /src/app { App }
import /src/geometry { Deck, Plot, Sector }
import /src/orders { Order }
import /src/plan { Plan }
import /src/rooms { Kind }
import /src/settlement { Settlement }
import /src/view

const time_to_answer = 200ms

// Builds at each of these hours, and across the hub from it.
fn facing(kind: Kind, deck: Deck, sectors: [Sector]) -> List<Order> {
  sectors.flat_map(
    sector => [0, 6].map(turn => Order.build(Plot { sector, deck }.turned(turn), kind))
  )
}

fn full_station() -> Settlement {
  pumps: List<Order> = [:strengthen_pumps]
  orders = facing(:home, :outer, [0, 5])
    + facing(:canteen, :middle, [4])
    + facing(:farm, :middle, [2])
    + pumps
    + facing(:home, :outer, [3])
    + facing(:hall, :inner, [0])
    + facing(:canteen, :middle, [1])
    + pumps
    + facing(:home, :outer, [2, 1])
    + facing(:farm, :middle, [5])
    + pumps
    + [1, 2, 4, 5, 7, 8, 10, 11].map(
      sector => Order.adjust_tank(Plot { sector, deck: :rim }, :put_up)
    )
    + facing(:home, :outer, [4])
    + facing(:canteen, :middle, [3])
    + facing(:farm, :middle, [0])
    + facing(:hall, :inner, [3])
    + facing(:home, :inner, [1, 2, 4, 5])

  var game = Settlement.new(1)
  for order in orders {
    while order.price(game.station) > game.credits { game.tick() }
    game.obey(order) catch :occupied {}
  }

  // A forecast is longest from midnight.
  until = game.station.time.day + 20
  while game.station.time.day < until { game.tick() }
  game
}

// Returns how long the answer took. As in the real program, the view is given a copy of the state.
fn press(edit state: App, edit session: ui.Session, key: Str) -> Duration {
  start = Clock.monotonic()
  session.send_keys(key, uses_alt: false)
  var draft = copy state
  _ = session.render((edit provider) => with ui.View = edit provider { view.show(edit draft) })
  state = draft
  Clock.monotonic() - start
}

const up = "\x1b[A"
const right = "\x1b[C"

// `keys` has a space after each key, and leaves a plan of this many orders.
fn time_keys(game: Settlement, keys: Str, orders: Size) -> Duration {
  var state = App { seed: 1, settlement: game, dialog: none }, session = ui.Session.new((80, 24))
  var slowest = press(edit state, edit session, "")
  for key in keys.split(' ') { slowest = max(slowest, press(edit state, edit session, key)) }

  if state.board?.plan.orders.size != orders { panic("the plan should have {orders} orders left") }
  slowest
}

// Only this part of a key's work could grow with the plan. Each of these orders books every place
// afresh, and the last is far from a checkpoint.
fn time_taking_back(game: Settlement) -> Duration {
  canteen = Plot { sector: 4, deck: :middle }
  var plan = Plan(game)
  for count in 0..20_032 {
    plan.add(:reschedule(canteen, if count % 2 == 0 { :later } else { :earlier }))
  }

  start = Clock.monotonic()
  var draft = copy plan
  draft.take_back()
  Clock.monotonic() - start
}

fn main() {
  game = full_station()
  if game.station.rooms.size != 36 or game.station.residents.size < 150 { panic("it isn't full") }
  spinning = time_keys(game, "d " + "+ - ".repeat(35) + "u ".repeat(10) + "r \r ", orders: 60)

  // Every tank is replaced three times, and then all but the last three are taken down.
  tank_keys = "x t {right} ".repeat(36) + "x {right} ".repeat(12) + "u ".repeat(20)
  moving_tanks = time_keys(game, "d {up} {tank_keys}", orders: 61)
  slowest = max(spinning, moving_tanks) + time_taking_back(game)
  Console.print("With {game.station.residents.size} people, a key takes up to {slowest}.")
  if slowest > time_to_answer { panic("that's too slow") }
}
