// Types into the built program, PROGRAM, on a terminal of its own, and checks what it draws.
import exec
import net
import settings
import tasks
import extra/tui

// Plays the program's output on `screen`, which is a terminal emulator, until that shows `text`.
fn wait_for(terminal: net.Conn, edit screen: tui.Pane, text: Str) {
  while not screen.frame(0).text().contains(text) {
    output = tasks.limit_waits(10s, () => terminal.next()) catch _ { none }
    _ = screen.push(output else panic("it didn't show {text}, but {screen.frame(0).text()}"))
  }
}

fn main() {
  program = settings.program("PROGRAM") else panic("PROGRAM isn't set")
  options = exec.Start {
    input: :terminal,
    output: :terminal,
    rows: 24,
    columns: 80,
    input_permit: exec.any_input(),
  }

  :started(child) = exec.start(program, options) else panic("it didn't start")
  terminal = Exec.stream(child, :input) else panic("it has no terminal")
  var screen = tui.Pane.new(80, 24, 0)
  wait_for(terminal, edit screen, "Shoes at Every Door")
  terminal.add("\r".bytes)
  wait_for(terminal, edit screen, "5:00:00")
  terminal.add("l".bytes)
  wait_for(terminal, edit screen, "5:00:15")
  terminal.add("gy".bytes)
  wait_for(terminal, edit screen, "0 of 40 guests left in their own shoes")
  terminal.add("p".bytes)
  wait_for(terminal, edit screen, "The head porter's round for usual morning")
  terminal.add(" r".bytes)
  wait_for(terminal, edit screen, "s next shift")

  for shift in ["rush", "quiet", "usual"] {
    began = Clock.monotonic()
    terminal.add("s".bytes)
    wait_for(terminal, edit screen, "{shift} morning")
    if Clock.monotonic() - began >= 1s { panic("dealing a {shift} morning took a second") }
    if shift == "rush" {
      terminal.add("?".bytes)
      wait_for(terminal, edit screen, "Guests with a train leave no remark")
      terminal.add("\rb".bytes)
      wait_for(terminal, edit screen, "(no time to write)")
      terminal.add("b".bytes)
      wait_for(terminal, edit screen, "s next shift")
    }
  }

  terminal.add("q".bytes)

  // Read to the end, since it can't end while the terminal's buffer is full.
  while tasks.limit_waits(10s, () => terminal.next()) is not none {}
  if not exec.wait_for_end(child) is :exited(0) { panic("it didn't end cleanly") }
}
