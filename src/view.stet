// How the screen is laid out, and what each key does.
import extra/term_ui as ui
import ./app { App }
import ./palette
import ./ring_view

const min_columns = 80
const min_rows = 24
const side_columns = 36

// This runs again after every key or timer, so change the state only inside a handler, such as
// `if ui.is_pressed(…)` or `if ui.every(…)`.
pub fn show(edit state: App) {
  ui.with_size((columns, rows) => {
    if columns < min_columns or rows < min_rows {
      ui.text(
        "The station needs {min_columns} columns and {min_rows} rows. Enlarge the window, or press q."
      )
    } else {
      show_game(state)
      handle_cursor_keys(edit state)
    }
  })

  if ui.is_pressed(:char('q')) { ui.quit() }
}

fn show_game(state: App) {
  ui.label("Keep the Ring Turning", style: palette.heading)
  ui.row(height: :fill, gap: 1, () => {
    ui.canvas((edit frame) => ring_view.draw(edit frame, state))
    ui.column(width: :fixed(side_columns), () => ui.label(state.cursor.title()))
  })

  ui.label("")
  ui.label("arrows move  q quit", style: palette.muted)
}

fn handle_cursor_keys(edit state: App) {
  if ui.is_pressed(:right) { state.move_around(1) }
  if ui.is_pressed(:left) { state.move_around(-1) }
  if ui.is_pressed(:up) { state.move_outward() }
  if ui.is_pressed(:down) { state.move_inward() }
}
