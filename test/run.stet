// Types into the built program, PROGRAM, on a terminal of its own, and checks what it draws.
// It types a very long draft with stray q's in it, wins the first scenario, nudges that call to
// each end of its gap, opens a numbered morning, and quits.
import exec
import net
import settings
import tasks
import extra/tui

// Plays the program's output on `screen`, which is a terminal emulator, until that shows `text`.
fn wait_for(terminal: net.Conn, edit screen: tui.Pane, text: Str) {
  while not screen.frame(0).text().contains(text) {
    output = tasks.limit_waits(10s, () => terminal.next()) catch _ { none }
    _ = screen.push(output else panic("it didn't show {text}, but {screen.frame(0).text()}"))
  }
}

fn main() {
  program = settings.program("PROGRAM") else panic("PROGRAM isn't set")
  options = exec.Start {
    input: :terminal,
    output: :terminal,
    rows: 24,
    columns: 80,
    input_permit: exec.any_input(),
  }

  // To pass arguments, write "{program} ARG" in place of `program`.
  :started(child) = exec.start(program, options) else panic("it didn't start")
  terminal = Exec.stream(child, :input) else panic("it has no terminal")
  var screen = tui.Pane.new(80, 24, 0)
  wait_for(terminal, edit screen, "Rush Hour")
  terminal.add("\r".bytes)
  wait_for(terminal, edit screen, "nose to nose with Otter 8")
  terminal.add("\x1b[A".bytes)
  wait_for(terminal, edit screen, "► 0:36")
  terminal.add("\r2tr".bytes)
  for _ in 0..20 {
    terminal.add("{"ab".repeat(24)}ef".bytes)
    wait_for(terminal, edit screen, "Foxtrot”")
    terminal.add("qc".bytes)
    wait_for(terminal, edit screen, "Charlie”")
  }

  terminal.add("\x1b".bytes)
  wait_for(terminal, edit screen, "Read back")
  terminal.add("\r2trc\r".bytes)
  wait_for(terminal, edit screen, "via Charlie, Otter 8")
  terminal.add("\x1b[F".bytes)
  wait_for(terminal, edit screen, "Everyone got there")
  terminal.add("]".repeat(100).bytes)
  wait_for(terminal, edit screen, "1:02 YOU")
  terminal.add("[".repeat(100).bytes)
  wait_for(terminal, edit screen, "0:36 YOU")

  // Of the 999, this one takes longest to find. slow/opening.stet times them, since this is a
  // development build, which is five times as slow.
  terminal.add("\r\x1b[F960".bytes)
  wait_for(terminal, edit screen, "Morning 960")
  terminal.add("\r".bytes)
  wait_for(terminal, edit screen, "Marrow Fen Airport: Morning 960")
  terminal.add("q".bytes)

  // Read to the end, since it can't end while the terminal's buffer is full.
  while tasks.limit_waits(10s, () => terminal.next()) is not none {}
  if not exec.wait_for_end(child) is :exited(0) { panic("it didn't end cleanly") }
}
