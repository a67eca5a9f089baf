// Plenty of Sugar: takes over the terminal, and runs the game until the player quits.
import cli
import io
import screen_io { ScreenIo }
import terminal
import extra/term_ui as ui
import ./app { App, random_town }
import ./errands { Errands }
import ./game { Game }
import ./month { Week, WeekNumber }
import ./rumor { Rumor }
import ./sugar { Sugar }
import ./town { Town }
import ./view

// Sugar is sold only at the counter, and people come to that only at their turn in a tick.
claim never uses Sugar.sell except [Town.serve]
claim never uses Town.serve except [Town.take_turns]
claim never uses Errands.advance except [Town.take_turns]
claim never uses Town.take_turns except [Town.tick]

// Every fright comes by way of a function that has a claim on its cause, apart from the tellings
// before the week begins.
claim never uses Rumor.frighten except [Town.maybe_frighten, Town.frighten, Town.new]
claim never uses Town.frighten except [Game.ask, Game.show_ledger]

// The retraction starts only over the ledger, and is passed on only in a chat.
claim never uses Rumor.retract except [Game.show_ledger]
claim never uses Rumor.pass_retraction except [Town.chat]

// Nobody is sent off with it unless she asks.
claim never uses Errands.send_message except [Game.pass_it_on]

// Trace a rumor of a sugar shortage before it makes itself true.
data Options {
  town: Int?,     // play this town, and not a random one
  week: Int = 1,  // start at this week, from 1 to 4
  left: Int?,     // the bags on the shelves the Friday before that week, 8 by default
}

Options is cli.Cli {
  town as "--town NUMBER", week as "--week W", left as "--left N"
}

fn Options.starting_week(self) -> Week {
  // Exactly the weeks that she could carry on to are accepted, and week 1.
  spec asked = @left else 8
  claim succeeds == match @week {
    1 => @left is none
    2 => 1 <= asked <= 12
    3 => 1 <= asked <= 16
    4 => 1 <= asked <= 20
    else => false
  }

  claim if succeeds { result.number == @week and result.left == asked }

  number = WeekNumber.of(@week) else fail refusal("--week has to be from 1 to {month.weeks}")
  left = @left else return Week { number, left: month.usual_left }
  if number == 1 {
    fail refusal("--left is only for a --week from 2 to {month.weeks}")
  }

  most = month.most_left_after(number - 1)
  if not (1 <= left <= most) {
    fail refusal("--left has to be from 1 to {most} in week {number}")
  }

  Week { number, left }
}

fn refusal(message: LogLine) -> cli.Error { cli.invalid("plenty-of-sugar", message) }

// How long the program has to finish after a signal such as SIGTERM.
const time_to_stop = 5s

// Takes over the terminal, runs the view until it ends, and then puts the terminal back.
fn run_on_screen(edit app: App) -> ui.Ending {
  (ending, received) = terminal.full_screen(time_to_stop, screen => with ScreenIo = screen.io() {
    ui.run(edit app, (edit draft, edit provider) => with ui.View = edit provider {
      view.show(edit draft)
    })
  })

  // If a signal stopped the program, it exits by that signal once main has returned.
  if received is some(signal) { Signals.exit_with_signal(signal) }
  ending
}

fn say_how_to_carry_on(game: Game) {
  week = game.week_to_resume() else return
  Console.print("To carry on: --town {game.number} --week {week.number} --left {week.left}")
}

fn main() -> u8 {
  options = cli.read<Options>("plenty-of-sugar") catch e { return cli.report(e) }
  week = options.starting_week() catch e { return cli.report(e) }
  var app = App.new(options.town else random_town(), week)
  app.page = :help
  ending = run_on_screen(edit app) catch e {
    return io.report(1, "plenty-of-sugar: can't use the terminal: {e}")
  }

  match ending {
    :quit => {
      say_how_to_carry_on(app.game)
      0
    }
    :interrupted => 130  // as a shell reports Ctrl-C
  }
}
