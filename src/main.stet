// tower [NUMBER]
//
// Runs the game on the terminal until the player quits.
import cli
import io
import screen_io { ScreenIo }
import terminal
import extra/term_ui as ui
import ./app { App }
import ./traffic { Number, last_number }
import ./view

// Say Again, Tower: find the misunderstanding that left two aircraft nose to nose, and fix it with
// one call.
data Options {
  morning: Number?,  // open the morning with this number, from 1 to 999, and not the menu
}

Options is cli.Cli { morning as "NUMBER" }

// How long the program has to finish after a signal such as SIGTERM.
const time_to_stop = 5s

// Takes over the terminal, runs the view until it ends, and then puts the terminal back.
fn run_on_screen(edit app: App) -> ui.Ending {
  (ending, received) = terminal.full_screen(time_to_stop, screen => with ScreenIo = screen.io() {
    options = ui.Options { uses_mouse: false, uses_alt: false }
    ui.run(edit app, options, (edit draft, edit provider) => with ui.View = edit provider {
      view.show(edit draft)
    })
  })

  // If a signal stopped the program, it exits by that signal once main has returned.
  if received is some(signal) { Signals.exit_with_signal(signal) }
  ending
}

fn main() -> u8 {
  options = cli.read<Options>("tower", prints_help: false) catch e {
    if e.reason is :help { return cli.report(e) }
    return io.report(2, "tower: a morning is one number, from 1 to {last_number}")
  }

  var app = if options.morning is some(number) { App.in_morning(number) } else { App.new() }
  ending = run_on_screen(edit app) catch e {
    return io.report(1, "tower: can't use the terminal: {e}")
  }

  match ending {
    :quit => 0
    :interrupted => 130  // as a shell reports Ctrl-C
  }
}
