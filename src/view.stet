// What the screen shows, and what each key does.
import extra/term_ui as ui
import extra/tui { Frame, Run, Style }
import ./app { App, Exit, page_behind }
import ./calendar
import ./closing_page
import ./game { Game }
import ./help_page
import ./map_view
import ./month { Week }
import ./notebook_page
import ./script
import ./sidebar
import ./streets
import ./styles
import ./town { Forecast, Town }

const min_columns = 80
const min_rows = 24

// This runs again after every key, so the state changes only inside a handler.
pub fn show(edit app: App) {
  ui.with_size((columns, rows) => {
    if columns < min_columns or rows < min_rows { too_small() } else { page(edit app) }
    match app.page {
      :question(exit, at_stake) => question(edit app, exit, at_stake)
      else => if ui.is_pressed(:char('q'), help: "quit") { app.request(:quit) }
    }

    if app.has_quit { ui.quit() }
    ui.key_help()
  })
}

// The game is paused, so that no turn is played blind.
fn too_small() {
  ui.text("Please enlarge the window to {min_columns} by {min_rows}.")
}

fn page(edit app: App) {
  match app.page {
    :help => {
      help_page.show()
      if ui.is_pressed(:enter, help: "play") or is_going_back(:char('?')) { app.page = :street }
    }
    :notebook => {
      notebook_page.show(app.game)
      if ui.is_pressed(:enter, help: "back") or is_going_back(:char('n')) { app.page = :street }
    }
    :street => {
      street(app)
      if not app.game.is_over() {
        play_keys(edit app)
      } else if ui.is_pressed(:enter, help: "see the family tree") {
        app.page = :closing
      }
    }
    :closing => closing(edit app)
    :question(exit, _) => if page_behind(exit) == :street {
      street(app)
    } else {
      closing_page.show(app.game)
    }
  }
}

// Escape closes a page, and so does the key that opened it.
fn is_going_back(opening_key: tui.Key) -> Bool {
  ui.is_pressed(:escape) or ui.is_pressed(opening_key)
}

fn closing(edit app: App) {
  closing_page.show(app.game)
  if app.game.next_week() is not none and ui.is_pressed(:char('c'), help: "carry on") {
    app.carry_on()
  }

  if ui.is_pressed(:char('r'), help: "replay this week") { app.request(:replay) }
  if ui.is_pressed(:char('n'), help: "new town") { app.request(:new_town) }
}

// Only y, n and Escape work while this is up.
fn question(edit app: App, exit: Exit, at_stake: Week) {
  (words, yes, no) = wording(exit, app.game.number, at_stake)
  if words is some(text) { ui.text(text, style: styles.warning) }
  if ui.is_pressed(:char('y'), help: yes) { app.leave(exit) }
  if ui.is_pressed(:char('n'), help: no) or ui.is_pressed(:escape) { app.page = page_behind(exit) }
}

// The question and its two answers. Before quitting, the answers alone are shown.
fn wording(exit: Exit, town_number: Int, at_stake: Week) -> (Text?, Str, Str) {
  bags = at_stake.left.with_noun("bag", "bags")
  match exit {
    :quit => (none, "yes, give up this game", "no, play on")
    :replay => (
      "Replay this week? You'd lose this win, which carries {bags} on to week {at_stake.number}.",
      "yes, give up this win",
      "no, go back",
    )
    :new_town => (
      "Begin a new town? You'd lose this month: town {town_number}, week {at_stake.number}, "
        + "with {bags} left.",
      "yes, give up this month",
      "no, go back",
    )
  }
}

fn street(app: App) {
  status_bar(app.game.town)
  ui.row(height: :fixed(streets.height), gap: 1, () => {
    ui.canvas(width: :fixed(2 * streets.width), (edit frame) => {
      map_view.draw(edit frame, app.game, app.partner())
    })

    ui.column(width: :fill, () => sidebar.show(app))
  })

  if app.game.is_over() { ui.separator() } else { forecast_line(app.game) }
  ui.canvas((edit frame) => draw_journal(edit frame, app))
}

fn play_keys(edit app: App) {
  if ui.is_pressed(:up) { app.perform(:walk(:north)) }
  if ui.is_pressed(:down) { app.perform(:walk(:south)) }
  if ui.is_pressed(:left) { app.perform(:walk(:west)) }
  if ui.is_pressed(:right) { app.perform(:walk(:east)) }
  if ui.is_pressed(:tab) { app.choose_next_partner() }
  if ui.is_pressed(:char('a'), help: "ask") { app.perform(:ask) }
  if ui.is_pressed(:char('l'), help: "ledger") { app.perform(:show_ledger) }
  if ui.is_pressed(:char('s'), help: "sack") { app.perform(:shift_sack) }
  if ui.is_pressed(:char('p')) { app.perform(:pass_it_on) }
  if ui.is_pressed(:char(' '), help: "wait") { app.perform(:wait) }
  long_wait = if app.game.is_quiet() { "to Friday" } else { "an hour" }
  if ui.is_pressed(:char('z'), help: long_wait) { app.perform(:wait_long) }
  if ui.is_pressed(:char('n'), help: "notebook") { app.page = :notebook }
  if ui.is_pressed(:char('?'), help: "help") { app.page = :help }
}

// Shows as much of the journal's end as fits, with older entries dimmed.
fn draw_journal(edit frame: Frame, app: App) {
  journal = app.game.journal
  var rows = List<List<Run>>()
  for at in max(journal.size - frame.rows, 0)..journal.size {
    style = Style { dim: at < app.news_start }
    rows.append(tui.wrap([Run { text: script.words(app.game, journal[at]), style }], frame.columns))
  }

  for row, runs in rows.last_items(frame.rows) { frame.put_row(0, row, runs) }
}

fn status_bar(town: Town) {
  when = "{calendar.day_name_at(town.now)} {calendar.clock(town.now)}"
  sugar = town.sugar
  sack = if sugar.is_sack_out { "+{sugar.shelves - sugar.on_show()} in sack" } else { "" }
  ui.styled_text(
    runs: [
      Run { text: when.pad_end(17), style: styles.bold },
      Run { text: "Shelves {sugar.on_show()}{sack} ", style: styles.bold },
      margin(town.bags_to_spare()),
      Run { text: "   Pantries {sugar.in_pantries()}   Used {sugar.used}" },
    ],
    wraps: false,
  )
}

// How the shelves compare with what a calm town would still buy.
fn margin(spare: Int) -> Run {
  if spare > 0 {
    return Run { text: "({spare} to spare)", style: styles.all_well }
  }

  text = if spare == 0 { "(none to spare)" } else { "({-spare} short)" }
  Run { text, style: styles.warning }
}

// This is written on the line under the map, so that it takes no row from the leads or the news.
fn forecast_line(game: Game) {
  style = ui.theme().muted
  ui.canvas(height: :fixed(1), (edit frame) => frame.put_row(0, 0, [
    Run { text: "── ", style },
    Run { text: game.week().title(), style: styles.bold },
    Run { text: " ── ", style },
    outlook(game.town.forecast()),
    Run { text: " " + "─".repeat(frame.columns), style },
  ]))
}

fn outlook(forecast: Forecast) -> Run {
  match forecast {
    :left_on_friday(bags) => Run { text: "At this rate: {bags} left on Friday" }
    :sold_out_on(day) => Run {
      text: "At this rate: sold out on {calendar.day_name_by_number(day)}",
      style: styles.warning,
    }
  }
}
