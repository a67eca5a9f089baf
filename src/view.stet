// What the screen shows, and what each key does.
import extra/term_ui as ui
import extra/tui { Style }
import ./calendar
import ./game { Game }
import ./map_view
import ./streets

// This runs again after every key, so the state changes only inside a handler.
pub fn show(edit game: Game) {
  now = game.town.now
  ui.label("{calendar.day_name(now)} {calendar.clock(now)}", style: Style { bold: true })
  ui.canvas(height: :fixed(streets.height), (edit frame) => map_view.draw(edit frame, game))
  if ui.is_pressed(:up) { game.walk(:north) }
  if ui.is_pressed(:down) { game.walk(:south) }
  if ui.is_pressed(:left) { game.walk(:west) }
  if ui.is_pressed(:right) { game.walk(:east) }
  if ui.is_pressed(:char('q'), help: "quit") { ui.quit() }
  ui.key_help()
}
