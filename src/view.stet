// How the screen is laid out, and what each key does.
import extra/term_ui as ui
import ./app { App, Pace }
import ./dialogs
import ./palette
import ./panels
import ./ring_view
import ./rooms { Kind }
import ./trace_view

const min_columns = 80
const min_rows = 24

// The trace has a column for each half hour, or for each twenty minutes if there's room.
const narrow_side = 36
const wide_side = 54
const wide_columns = 120
const refusal_time = 4s

const game_keys = "arrows move  - + spin  space pause  1 2 3 pace  d plan  r report  ? help  q quit"
const board_keys = "arrows move  u take back  enter carry out  esc drop  r report  ? help  q quit"

// This runs again after every key or timer, so change the state only inside a handler, such as
// `if ui.is_pressed(…)` or `if ui.every(…)`.
pub fn show(edit state: App) {
  ui.with_size((columns, rows) => {
    if columns < min_columns or rows < min_rows {
      ui.text(
        "The station needs {min_columns} columns and {min_rows} rows. Enlarge the window, or press q."
      )
      if ui.is_pressed(:char('q')) { ui.quit() }
    } else {
      show_game(state, if columns >= wide_columns { wide_side } else { narrow_side })
      handle_cursor_keys(edit state)
      handle_order_keys(edit state)
      if state.board is none { handle_time(edit state) }
      handle_board(edit state)
      handle_dialogs(edit state)
    }
  })
}

fn show_game(state: App, side_columns: Size) {
  panels.heading(state)
  ui.row(height: :fill, gap: 1, () => {
    ui.canvas((edit frame) => ring_view.draw(edit frame, state))
    ui.column(width: :fixed(side_columns), () => {
      panels.gauges(state.shown())
      ui.canvas((edit frame) => trace_view.draw(edit frame, state))
      panels.headline(state.shown().station)
      ui.separator()
      ui.column(height: :fixed(5), () => panels.selection(state))
    })
  })

  panels.notice(state)
  ui.label(if state.board is none { game_keys } else { board_keys }, style: palette.muted)
}

fn handle_cursor_keys(edit state: App) {
  if ui.is_pressed(:right) { state.move_around(1) }
  if ui.is_pressed(:left) { state.move_around(-1) }
  if ui.is_pressed(:up) { state.move_outward() }
  if ui.is_pressed(:down) { state.move_inward() }
}

fn handle_order_keys(edit state: App) {
  if is_typed("-_") { state.give(:spin_slower) }
  if is_typed("+=") { state.give(:spin_faster) }
  if is_typed("[,") { state.give(:reschedule(state.cursor, :earlier)) }
  if is_typed("].") { state.give(:reschedule(state.cursor, :later)) }
  if is_typed("x") { state.take_down() }
  if is_typed("t") { state.give(:adjust_tank(state.cursor, :put_up)) }
  if is_typed("v") { state.give(:adjust_tank(state.cursor, :turn_valve)) }
  if is_typed("i") { state.give(:adjust_tank(state.cursor, :carry_in)) }
  if is_typed("o") { state.give(:adjust_tank(state.cursor, :carry_out)) }
  if is_typed("p") { state.give(:strengthen_pumps) }
  for kind in Kind.all {
    if ui.is_pressed(:char(kind.letter.lower_ascii())) { state.give(:build(state.cursor, kind)) }
  }

  // The timer is named after the order, so each refusal gets its full time.
  if state.refusal is not none and ui.after("order {state.orders_given}", refusal_time) {
    state.refusal = none
  }
}

// Tests for any of these keys, so that Shift needn't matter.
fn is_typed(keys: Str) -> Bool {
  for key in keys.chars {
    if ui.is_pressed(:char(key)) { return true }
  }

  false
}

fn handle_time(edit state: App) {
  if ui.is_pressed(:char(' ')) { state.is_paused = not state.is_paused }
  for pace in Pace.all {
    if ui.is_pressed(:char(pace.key)) { (state.pace, state.is_paused) = (pace, false) }
  }

  if state.is_running() and ui.every("beat", state.pace.beat) { state.beat() }
}

fn handle_board(edit state: App) {
  if state.board is none {
    if is_typed("d") { state.open_board() }
  } else {
    if is_typed("u") { state.take_back() }
    if ui.is_pressed(:enter) { state.carry_out_plan() }
    if ui.is_pressed(:escape) { state.close_board() }
  }
}

fn handle_dialogs(edit state: App) {
  if is_typed("?/") { state.dialog = :help }
  if is_typed("r") { state.dialog = :report }
  if is_typed("q") { state.dialog = :quitting }
  if state.dialog is some(dialog) { dialogs.show(edit state, dialog) }
}
