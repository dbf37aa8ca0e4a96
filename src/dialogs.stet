// The boxes that open over the game. Time stands still while one is open.
import extra/term_ui as ui
import extra/tui { Style }
import ./app { App, Dialog }
import ./board { Board }
import ./forecast { Forecast }
import ./palette
import ./panels { shuttle_news, with_sign }
import ./settlement { Settlement, goal_residents }
import ./station { Station }
import ./tally { Report, mood_per_cup, mood_to_attract, mood_to_stay }
import ./teacups { rattle_limit }

const key_list = [
  ("← →", "go round the ring", "h f c m", "home, farm, canteen, music hall"),
  ("↑ ↓", "go out or in", "t x", "build a tank, take down"),
  ("- +", "set the spin", "v", "open or shut a tank's valve"),
  ("[ ]", "move an event", "i o", "carry a cask in or out"),
  ("space", "pause", "p", "buy stronger pumps"),
  ("1 2 3", "set the pace", "r ? q", "report, this help, quit"),
  ("d", "the drawing board", "u", "take back an order on the board"),
]

table title_of(dialog: Dialog, is_planning: Bool) -> Str {
  :help      | _     => "Keep the Ring Turning"
  :report    | false => "Yesterday"
  :report    | true  => "Tonight"
  :won       | _     => "A town in the sky"
  :abandoned | _     => "The last shuttle has gone"
  :quitting  | _     => "Leave the station?"
}

pub fn show(edit state: App, dialog: Dialog) {
  is_planning = state.board is not none
  width = if dialog is :help or (dialog is :report and is_planning) { 74 } else { 54 }
  ui.dialog(dialog.name, title_of(dialog, is_planning), width: :fixed(width), gap: 1, () => {
    match dialog {
      :help => help()
      :report => if state.board is some(board) {
        tonight(board, state.settlement.station)
      } else {
        yesterday(state.settlement)
      }
      :won => ui.text(
        "{goal_residents} people call the ring home, and there are still teacups to go round. You did it in {state.settlement.station.time.day - 1} days."
      )
      :abandoned => ui.text("Everybody has left. The ring turns on, perfectly quiet.")
      :quitting => ui.text("The game isn't saved.")
    }

    if dialog is not :abandoned
        and (ui.is_pressed(:enter, help: if is_planning { "back to the plan" } else { "play" })
          or ui.is_pressed(:escape)
          or ui.is_pressed(:char(' '))) {
      state.dialog = none
    }

    if dialog is :won | :abandoned | :quitting and ui.is_pressed(:char('n'), help: "new game") {
      state.start_again()
    }

    if ui.is_pressed(:char('q'), help: "quit") {
      if dialog is :quitting | :abandoned or not state.has_begun {
        ui.quit()
      } else {
        state.dialog = :quitting
      }
    }

    ui.key_help()
  })
}

fn help() {
  ui.text(
    "Grow the settlement to {goal_residents} people. Newcomers land at midnight if there are beds and the mood is good. That takes lunch, music, the right gravity in each room, and teacups in one piece. Press d to try a plan on the drawing board, and see how the day would end."
  )
  ui.text(
    "Every crowd drags the center of mass ◆ off the hub, and the pumps are slow to follow. Above {rattle_limit} mg the cups rattle. The trace names the culprit: C@4 is the canteen at 4 o'clock, V is shut valves, and L is the layout. The room marked * has twice its usual places today, and people choose it ahead of a nearer one."
  )
  ui.column(() => {
    for (keys, action, more_keys, more_action) in key_list {
      ui.row(() => {
        ui.label(keys.pad_end(7), style: palette.warning)
        ui.label(action.pad_end(21))
        ui.label(more_keys.pad_end(9), style: palette.warning)
        ui.label(more_action)
      })
    }
  })
}

// An entry in a day's report. Where space is short, each of its phrases gets a line.
type Figure { title: Text = "", phrases: List<Text>, style: Style = palette.plain }

fn mood_figures(day: Report) -> List<Figure> {
  [
    Figure { title: "Homes", phrases: ["{day.homes}%"], style: palette.of_percent(day.homes) },
    Figure { title: "Lunch", phrases: ["{day.lunch}%"], style: palette.of_percent(day.lunch) },
    Figure {
      title: "Concert",
      phrases: ["{day.concert}%"],
      style: palette.of_percent(day.concert),
    },
    Figure {
      title: "Teacups",
      phrases: ["{day.cups} broken,", "which cost {day.cups * mood_per_cup} in mood"],
    },
    Figure { title: "Mood", phrases: ["{day.mood()}"], style: palette.of_percent(day.mood()) },
  ]
}

fn midnight_figures(day: Report, shuttle: Str) -> List<Figure> {
  [
    Figure { title: "Shuttle", phrases: [shuttle] },
    Figure { title: "Income", phrases: ["{day.rent()} in rent, {day.tickets} in tickets"] },
    Figure { title: "Harvest", phrases: ["{day.crop} meals, for {day.residents} people"] },
  ]
}

fn yesterday(settlement: Settlement) {
  ended = settlement.yesterday else return ui.text("The first report comes at midnight.")
  list_figures(mood_figures(ended.report))
  list_figures(midnight_figures(ended.report, shuttle_news(ended.growth)))
  explain_shuttle()
}

fn list_figures(figures: [Figure]) {
  ui.column(() => {
    for figure in figures {
      ui.label(figure.title.pad_end(9) + figure.phrases.join(" "), style: figure.style)
    }
  })
}

// `station` is the one without the plan.
fn tonight(board: Board, station: Station) {
  before = forecast_figures("Without the plan", board.without_plan, station)
  after = forecast_figures("With the plan", board.with_plan, board.plan.settlement.station)
  ui.column(() => {
    for at, figure in before { side_by_side(figure, after[at]) }
  })

  explain_shuttle()
}

fn side_by_side(left: Figure, right: Figure) {
  for at, phrase in left.phrases {
    title: Str = if at == 0 { left.title } else { "" }
    ui.row(() => {
      ui.label(title.pad_end(9))
      ui.label(phrase.pad_end(31), style: left.style)
      ui.label(right.phrases[at], style: right.style)
    })
  }
}

fn forecast_figures(heading: Str, forecast: Forecast, station: Station) -> List<Figure> {
  worst = forecast.trace.worst_cause()?.title_on(station) else "None"
  [Figure { phrases: [heading], style: palette.heading }]
    + mood_figures(forecast.report)
    + [Figure { phrases: [""] }]
    + midnight_figures(forecast.report, with_sign(forecast.growth))
    + [
      Figure { title: "Worst", phrases: [worst] },
      Figure { title: "Credits", phrases: ["{forecast.credits} after midnight"] },
    ]
}

fn explain_shuttle() {
  ui.text(
    "People come at a mood of {mood_to_attract}, and leave below {mood_to_stay}.",
    style: palette.muted,
  )
}
