// These tests run the real main on a fake terminal. Time is simulated, so waiting takes no time.
import sockets { FakeSignals }
import system { FakeEnv, FakeLog, FakeStdin, FakeStdout }
import unix { FakeTerminal }

with Env = FakeEnv.new(),
  Log = FakeLog.new(),
  Signals = FakeSignals.new(),
  Stdin = FakeStdin { input: [], stays_open: true },
  Stdout, Console = FakeStdout.new(),
  Terminal = FakeTerminal.new()

test "q quits, and the terminal is put back" {
  // If the q were lost, the program would rightly keep running.
  run_as_written()
  Stdin.after(1s, "\r")
  Stdin.after(2s, "q")
  expect main() == 0 and Terminal.mode is :normal
  expect Stdout.out.contains("Marrow Fen Airport")
}

test "Ctrl-C isn't a success" {
  run_as_written()
  Stdin.after(1s, "\x03")
  expect main() == 130
}

test "Ctrl-C quits from a draft, where q doesn't" {
  run_as_written()
  Stdin.after(1s, "\r\x1b[A\r2t")
  Stdin.after(2s, each("q", "?q"))
  Stdin.after(3s, "\x03")
  expect main() == 130 and Stdout.out.contains("Your call, at 0:36")
}

test "the terminal is put back after SIGTERM" {
  run_as_written()  // If the signal were lost, the program would rightly keep running.
  Signals.after(1s, :term)
  _ = main()
  expect Terminal.mode is :normal and Signals.exit_signal == :term
}

test "it says so if there's no terminal" {
  Terminal.attached = false
  expect main() == 1 and Log.lines.any(line => line.contains("can't use the terminal"))
}

test "started with a number, it opens that morning, and with none, the menu" {
  run_as_written()
  has_number = each(false, true)
  if has_number { Env.arguments = ["417"] }
  Stdin.after(1s, "q")
  expect main() == 0
  expect Stdout.out.contains("Marrow Fen Airport: Morning 417") == has_number
  expect Stdout.out.contains("First Light") == not has_number
}

test "any other number or word gets the range, and nothing is drawn" {
  words = each("0", "1000", "fog", "-3", "1.5", "", "--fog", "1 2", "99999999999999999999")
  Env.arguments = words.split(' ').map(word => "{word}")
  expect main() == 2 and Log.lines.any(line => line.contains("1 to 999"))
  expect Stdout.out.is_empty()
}

test "--help tells of the number" {
  Env.arguments = ["--help"]
  expect main() == 0
  expect Stdout.out.contains("tower [NUMBER]") and Stdout.out.contains("from 1 to 999")
}
