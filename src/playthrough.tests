// Whole games, which keep the numbers honest: care must win, and carelessness mustn't.
import ./app { App, Dialog }
import ./geometry { Deck, Plot, Sector }
import ./orders { Order }
import ./rooms { Kind }
import ./settlement { Settlement }
import ./waiting { run_for }

fn build(kind: Kind, deck: Deck, sectors: [Sector]) -> List<Order> {
  sectors.map(sector => :build(Plot { sector, deck }, kind))
}

fn homes(sectors: [Sector]) -> List<Order> { build(:home, :outer, sectors) }

fn tanks(sectors: [Sector]) -> List<Order> {
  sectors.map(sector => :adjust_tank(Plot { sector, deck: :rim }, :put_up))
}

// Each morning, gives as many of the plan's orders as it can afford, in turn.
fn play(seed: Int, plan: [Order], days: Int) -> Settlement {
  var game = Settlement.new(u64(seed)), done = 0
  for _ in 0..days {
    while done < plan.size and plan[done].price(game.station) <= game.credits {
      game.obey(plan[done])
      done += 1
    }

    run_for(edit game, 24 * 60)
    if game.won_on is not none or game.is_abandoned() { break }
  }

  game
}

fn careful_plan() -> List<Order> {
  homes([6, 5])
    + build(:canteen, :middle, [10])
    + build(:farm, :middle, [2])
    + [:strengthen_pumps]
    + homes([3, 9])
    + build(:hall, :inner, [0])
    + build(:canteen, :middle, [1, 7])
    + [:strengthen_pumps]
    + homes([2, 8])
    + build(:farm, :middle, [5, 11])
    + homes([1, 7])
    + [:strengthen_pumps]
    + tanks([1, 7, 4, 10])
}

fn lopsided_plan() -> List<Order> {
  homes([1, 2])
    + build(:canteen, :middle, [5])
    + homes([10, 3])
    + build(:farm, :middle, [7])
    + build(:canteen, :middle, [3, 6])
    + build(:hall, :inner, [5])
    + homes([9, 4, 8, 5])
    + build(:farm, :middle, [9])
}

test "a player who builds in facing pairs and buys pumps wins within two weeks" {
  expect play(each(1..=5), careful_plan(), 14).won_on is not none
}

test "a player who builds in facing pairs but buys no pumps doesn't win within two weeks" {
  plan = careful_plan().filter(order => order is not :strengthen_pumps)
  expect play(1, plan, 14).won_on is none
}

test "a player who builds it all on one side gets stuck" {
  expect play(each(1..=5), lopsided_plan(), 14).station.residents.size < 40
}

test "the win is announced once, and the game goes on" {
  won_on = play(1, careful_plan(), 14).won_on else panic("care wins")
  var state = App { seed: 1, settlement: play(1, careful_plan(), won_on - 1), dialog: none }
  for _ in 0..540 { state.beat() }
  expect state.dialog == Dialog.won

  state.dialog = none
  for _ in 0..600 { state.beat() }
  expect state.is_running() and state.settlement.won_on == won_on
}

test "a forecast of 80 people doesn't win the game, and midnight still does" {
  won_on = play(1, careful_plan(), 14).won_on else panic("care wins")
  var state = App { seed: 1, settlement: play(1, careful_plan(), won_on - 1), dialog: none }
  people = state.settlement.station.residents.size
  state.open_board()
  expect people + (state.board?.with_plan.growth else 0) >= 80
  expect state.dialog is none and state.shown().station.residents.size == people

  if each(true, false) { state.close_board() } else { state.carry_out_plan() }
  for _ in 0..539 { state.beat() }
  expect state.dialog is none
  state.beat()
  expect state.dialog == Dialog.won
}
