import ./first_station { at_tank, build_homes, farm, game_with, give, look_alike, run_to }
import ./geometry { Plot }
import ./plan_steps { Step }

const home = Plot { sector: 0, deck: :outer }

test "each order is priced and judged as if those before it had been carried out" {
  var plan = Plan(game_with([]))
  expect plan.add(:take_down(home)) fails :no_other_beds
  for order in build_homes([5, 6, 7]) { plan.add(order) }
  expect plan.add(build_homes([8])[0]) fails :too_costly
  plan.add(:take_down(home))
  expect plan.orders.size == 4 and plan.settlement.credits == 50
}

test "taking an order back returns its whole price, and puts people back in their home" {
  var plan = Plan(game_with([]))
  for order in build_homes([6]) + [:take_down(home)] { plan.add(order) }
  expect plan.settlement.credits == 130
  plan.take_back()
  expect plan.settlement.credits == 110 and plan.settlement.station.places_taken(home) == 6
  plan.take_back()
  expect look_alike(plan.settlement, game_with([]))
}

test "a long plan can be taken back order by order, and go another way from any of them" {
  var plan = Plan(game_with([])), games = List<Settlement>()
  for count in 0..140 {
    games.push(plan.settlement)
    plan.add(at_tank(9, if count % 10 < 5 { :carry_out } else { :carry_in }))
  }

  for earlier in reverse games {
    plan.take_back()
    expect look_alike(plan.settlement, earlier)

    var other = copy plan, expected = copy earlier
    for order in [Order.spin_faster, :reschedule(farm, :later), :spin_faster] { other.add(order) }
    other.take_back()
    give(edit expected, [:spin_faster, :reschedule(farm, :later)])
    expect look_alike(other.settlement, expected)
  }
}

test "a plan's game is the one in which just its orders were given" (steps: List<Step>) {
  var start = game_with([])
  run_to(edit start, 12, 30)
  var plan = Plan(start), accepted = List<Order>(), expected = copy start
  for step in steps.first_items(30) {
    if step.order_on(expected.station) is some(given) {
      plan.add(given) catch _ {}
      {
        expected.obey(given)
        accepted.push(given)
      } catch _ {}
    } else if accepted.pop() is not none {
      plan.take_back()
      expected = copy start
      give(edit expected, accepted)
    }

    expect plan.orders == accepted and look_alike(plan.settlement, expected)
  }
}
