// Helpers for tests that type keys into the game and read its screen. A Session runs the view with
// no terminal.
import extra/term_ui as ui
import ./app { App }
import ./streets { Cell }
import ./view

pub const up = "\x1b[A"
pub const down = "\x1b[B"
pub const escape = "\x1b"

// Waits for long enough to end any week.
pub const idle_week = "z".repeat(40)

// Spells out a game's keys, with ^ v < > for the arrows, a dot for Space and t for Tab.
pub fn keys_of(moves: Str) -> Text {
  moves
    .replace("^", up)
    .replace("v", down)
    .replace("<", "\x1b[D")
    .replace(">", "\x1b[C")
    .replace(".", " ")
    .replace("t", "\t")
}

// Types these keys, after any event that the session was sent, and returns the text on the screen.
pub fn draw(edit app: App, edit session: ui.Session, keys: Str = "") -> Text {
  session.send_keys(keys)
  session.render((edit provider) => with ui.View = edit provider { view.show(edit app) }).text()
}

// Each call has a session of its own, so a page that was scrolled is back at its top.
pub fn press(edit app: App, keys: Str, size: (Int, Int) = (80, 24)) -> Text {
  var session = ui.Session.new(size)
  draw(edit app, edit session, keys)
}

// The screen after these keys are typed at the start of week 1.
pub fn screen_after(keys: Str, town_number: Int = 3) -> Text {
  var app = App.new(town_number)
  press(edit app, keys)
}

// The two characters that the map has for this cell.
pub fn on_map(screen: Str, cell: Cell) -> Text {
  row = screen.lines()[1 + cell.y].pad_end(80).char_list()
  "{row[2 * cell.x]}{row[2 * cell.x + 1]}"
}

// What the sidebar has in each of the map's rows.
pub fn sidebar_rows(screen: Str) -> List<Text> {
  screen.lines()[1..=15].map(line => {
    var row = ""
    for column, char in line.char_list() {
      if column > 2 * streets.width { row.push_char(char) }
    }

    row
  })
}

// The sidebar as one line, since it wraps its sentences.
pub fn sidebar_words(screen: Str) -> Text { as_one_line(sidebar_rows(screen)) }

// The news under the map, likewise.
pub fn news(screen: Str) -> Text { as_one_line(screen.lines()[17..23].map(line => Text(line))) }

fn as_one_line(rows: [Text]) -> Text { rows.join(" ").words().map(word => Text(word)).join(" ") }
