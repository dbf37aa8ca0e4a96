// The board's two promises, checked against games that are played without it.
import ./app { App }
import ./first_station { look_alike }
import ./plan_steps { Step }
import ./waiting { after_beats, play_to_midnight }

type Beats = Int where 0 <= it < 800

// Takes the steps on the board. Returns the game of a player who gave just the orders that are
// left.
fn try_steps(edit planner: App, steps: [Step]) -> App {
  var players = [copy planner].list()
  planner.open_board()
  for step in steps {
    var player = copy players[players.size - 1]
    order = step.order_on(player.settlement.station) else {
      planner.take_back()
      if players.size > 1 { _ = players.pop() }
      continue
    }

    planner.give(order)
    player.give(order)
    expect planner.refusal == player.refusal
    if player.refusal is none { players.push(player) }
  }

  expect planner.board?.plan.orders.size == players.size - 1
  players[players.size - 1]
}

fn expect_as_forecast(game: Settlement, forecast: Forecast) {
  expect game.yesterday?.report == forecast.report and game.yesterday?.growth == forecast.growth
  expect game.credits == forecast.credits
  expect game.trace == forecast.trace and game.clash == forecast.clash
}

test "the forecast comes true, and nothing else that was tried leaves a mark" (
  seed: u8,
  beats: Beats,
  steps: List<Step>,
) {
  set_time_limit(120s)
  var planner = after_beats(seed, beats)
  idle = copy planner
  busy = try_steps(edit planner, steps.first_items(8))
  board = copy planner.board else panic("it's open")

  for is_carried_out in [true, false] {
    var state = copy planner, player = if is_carried_out { copy busy } else { copy idle }
    if is_carried_out { state.carry_out_plan() } else { state.close_board() }
    expect look_alike(state.settlement, player.settlement)

    // The second day shows any mark that was left on the game's luck.
    for day in 0..2 {
      play_to_midnight(edit state)
      play_to_midnight(edit player)
      expect look_alike(state.settlement, player.settlement)
      if day == 0 {
        expect_as_forecast(
          state.settlement,
          if is_carried_out { board.with_plan } else { board.without_plan },
        )
      }
    }
  }
}
