// The Towpath Walker
//
// Runs the game on the terminal until the player quits.
import cli
import io
import screen_io { ScreenIo }
import terminal
import extra/term_ui as ui
import ./app { App }
import ./view

// Lead a barge on foot through a hilltop canal, where every lock spends water.
data Options is cli.Cli {
  seed: u32?,  // play the day with this number, which always starts the same way
}

// How long the program has to finish after a signal such as SIGTERM.
const time_to_stop = 5s

const screen_options = ui.Options { uses_mouse: false, uses_alt: false }

// Takes over the terminal, runs the view until it ends, and then puts the terminal back.
fn run_on_screen(edit app: App) -> ui.Ending {
  (ending, received) = terminal.full_screen(time_to_stop, screen => with ScreenIo = screen.io() {
    ui.run(edit app, screen_options, (edit draft, edit provider) => with ui.View = edit provider {
      view.show(edit draft)
    })
  })

  // If a signal stopped the program, it exits by that signal once main has returned.
  if received is some(signal) { Signals.exit_with_signal(signal) }
  ending
}

fn main() -> u8 {
  options = cli.read<Options>("towpath") catch e { return cli.report(e) }
  var app = App.new(options.seed else u32(Random.below(1_000_000)))
  ending = run_on_screen(edit app) catch e {
    return io.report(1, "towpath: can't use the terminal: {e}")
  }

  match ending {
    :quit => 0
    :interrupted => 130  // as a shell reports Ctrl-C
  }
}
