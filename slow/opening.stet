// Checks that each numbered morning opens within two seconds. That needs an optimized build:
//
//     stet build && PROGRAM=tmp/main stet run slow/opening.stet
import exec
import settings
import tasks
import extra/tui

const limit = 2s

// How long it takes from starting the program with this number to seeing the standoff.
fn time_to_open(number: Int) -> Duration {
  program = settings.program("PROGRAM") else panic("PROGRAM isn't set")
  options = exec.Start {
    input: :terminal,
    output: :terminal,
    rows: 24,
    columns: 80,
    input_permit: exec.any_input(),
  }

  began = Clock.monotonic()
  :started(child) = exec.start("{program} {number}", options) else panic("it didn't start")
  terminal = Exec.stream(child, :input) else panic("it has no terminal")
  var screen = tui.Pane.new(80, 24, 0)
  while not screen.frame(0).text().contains("we're nose to nose") {
    output = tasks.limit_waits(10s, () => terminal.next()) catch _ { none }
    _ = screen.push(output else panic("Morning {number} didn't open"))
  }

  took = Clock.monotonic() - began
  _ = take child
  took
}

fn main() -> u8 {
  times = List.filled_by(999, index => (time_to_open(index + 1), index + 1))
  (longest, number) = times.max_by(time => time.0) else panic("there are no mornings")
  Console.print("Morning {number} took longest to open: {longest}")
  if longest <= limit { 0 } else { 1 }
}
