// Plenty of Sugar: takes over the terminal, and runs the game until the player quits.
import cli
import io
import screen_io { ScreenIo }
import terminal
import extra/term_ui as ui
import ./app { App, random_town }
import ./sugar
import ./town
import ./view

// Sugar is sold only at the counter.
claim never uses sugar.Sugar.sell except [town.Town.serve]
claim never uses town.Town.serve except [town.Town.tick]

// Trace a rumor of a sugar shortage before it makes itself true.
data Options {
  town: Int?,  // play this town, and not a random one
}

Options is cli.Cli { town as "--town NUMBER" }

// How long the program has to finish after a signal such as SIGTERM.
const time_to_stop = 5s

// Takes over the terminal, runs the view until it ends, and then puts the terminal back.
fn run_on_screen(edit app: App) -> ui.Ending {
  (ending, received) = terminal.full_screen(time_to_stop, screen => with ScreenIo = screen.io() {
    ui.run(edit app, (edit draft, edit provider) => with ui.View = edit provider {
      view.show(edit draft)
    })
  })

  // If a signal stopped the program, it exits by that signal once main has returned.
  if received is some(signal) { Signals.exit_with_signal(signal) }
  ending
}

fn main() -> u8 {
  options = cli.read<Options>("plenty-of-sugar") catch e { return cli.report(e) }
  var app = App.new(options.town else random_town())
  app.page = :help
  ending = run_on_screen(edit app) catch e {
    return io.report(1, "plenty-of-sugar: can't use the terminal: {e}")
  }

  match ending {
    :quit => 0
    :interrupted => 130  // as a shell reports Ctrl-C
  }
}
