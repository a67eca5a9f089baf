// What the screen shows, and what each key does.
import extra/term_ui as ui
import extra/tui { Run, Style }
import ./calendar
import ./game { Game }
import ./map_view
import ./streets
import ./town { Town }

const bold = Style { bold: true }

// This runs again after every key, so the state changes only inside a handler.
pub fn show(edit game: Game) {
  status_bar(game.town)
  ui.canvas(height: :fixed(streets.height), (edit frame) => map_view.draw(edit frame, game))
  match game.town.ending() {
    some(:delivered) => ui.label("The delivery has come.")
    some(:sold_out) => ui.label("The shelves are bare.")
    none => {}
  }

  if ui.is_pressed(:up) { game.walk(:north) }
  if ui.is_pressed(:down) { game.walk(:south) }
  if ui.is_pressed(:left) { game.walk(:west) }
  if ui.is_pressed(:right) { game.walk(:east) }
  if ui.is_pressed(:char(' '), help: "wait") { game.wait(1) }
  if ui.is_pressed(:char('z'), help: "an hour") { game.wait(calendar.ticks_per_hour) }
  if ui.is_pressed(:char('q'), help: "quit") { ui.quit() }
  ui.key_help()
}

fn status_bar(town: Town) {
  when = "{calendar.day_name(town.now)} {calendar.clock(town.now)}"
  sugar = town.sugar
  ui.styled_text(
    runs: [
      Run { text: when.pad_end(17), style: bold },
      Run { text: "Shelves {sugar.shelves} ", style: bold },
      margin(sugar.shelves - town.calm_demand()),
      Run { text: "   Pantries {sugar.in_pantries()}   Used {sugar.used}" },
    ],
    wraps: false,
  )
}

// How the shelves compare with what a calm town would still buy.
fn margin(spare: Int) -> Run {
  if spare > 0 {
    return Run { text: "({spare} to spare)", style: Style { color: :green } }
  }

  text = if spare == 0 { "(none to spare)" } else { "({-spare} short)" }
  Run { text, style: Style { color: :red, bold: true } }
}
