// Types into the built program, PROGRAM, on a terminal of its own, and checks what it draws.
import exec
import net
import settings
import tasks
import extra/tui

// Plays the program's output on `screen`, which is a terminal emulator, until that shows `text`.
fn wait_for(terminal: net.Conn, edit screen: tui.Pane, text: Str) {
  while not screen.frame(0).text().contains(text) {
    output = tasks.limit_waits(10s, () => terminal.next()) catch _ { none }
    _ = screen.push(output else panic("it didn't show {text}, but {screen.frame(0).text()}"))
  }
}

fn main() {
  program = settings.program("PROGRAM") else panic("PROGRAM isn't set")
  options = exec.Start {
    input: :terminal,
    output: :terminal,
    rows: 24,
    columns: 80,
    input_permit: exec.any_input(),
  }

  :started(child) = exec.start(program, options) else panic("it didn't start")
  terminal = Exec.stream(child, :input) else panic("it has no terminal")
  var screen = tui.Pane.new(80, 24, 0)
  wait_for(terminal, edit screen, "Grow the settlement")
  terminal.add("\r".bytes)
  wait_for(terminal, edit screen, "Day 1 07:")
  terminal.add("\x1b[A".bytes)
  wait_for(terminal, edit screen, "12 o'clock, rim")

  // Try stronger pumps on the drawing board, and drop them.
  terminal.add("dp".bytes)
  wait_for(terminal, edit screen, "PLAN: 1 order")
  wait_for(terminal, edit screen, "Tonight: cups")
  terminal.add("\x1b".bytes)
  wait_for(terminal, edit screen, "d plan")

  // Put up a tank, and let a whole day go by at the fastest pace.
  terminal.add("\x1b[Ct3".bytes)
  wait_for(terminal, edit screen, "130 cr")
  wait_for(terminal, edit screen, "C@4")
  wait_for(terminal, edit screen, "Day 2")

  // Take down the tank at 3, water and all.
  terminal.add("\x1b[C\x1b[C".bytes)
  wait_for(terminal, edit screen, "3 o'clock, rim")
  wait_for(terminal, edit screen, "x Take down")
  terminal.add("x".bytes)
  wait_for(terminal, edit screen, "t Empty tank")
  terminal.add("qq".bytes)

  // Read to the end, since it can't end while the terminal's buffer is full.
  while tasks.limit_waits(10s, () => terminal.next()) is not none {}
  if not exec.wait_for_end(child) is :exited(0) { panic("it didn't end cleanly") }
}
