// The keys, the status bar, the forecast and the questions. The map, the sidebar and each page have
// their tests beside them, and play/ has tests that follow a game across the whole screen.
import ./app { Page }
import ./people { Person }
import ./players { Strategy }
import ./scenes { calm_monday, calm_thursday, ended_week, won_week_1 }
import ./screens { down, draw, escape, idle_week, keys_of, press, screen_after, up }

// The keys and the window.

test "the week begins at the grocer's" {
  expect screen_after("").contains("Monday 8:00")
  expect screen_after("").contains("GROCER'S")
}

test "the arrows walk" {
  expect screen_after(down).contains("Monday 8:05")
  expect screen_after(up).contains("Monday 8:00")
}

test "reading the help or the notebook takes no time" {
  expect screen_after("?a\rnl n") == screen_after("")
}

test "a window of any size is drawn, and a small one pauses the game" (
  columns: u8,
  rows: u8,
  shown: Page,
) {
  var app = App.new(3)
  app.page = shown
  _ = press(edit app, " ", (Int(columns), Int(rows)))
  expect (app.game.town.now == 1) == (shown == :street and columns >= 80 and rows >= 24)
}

test "a window that's one column short asks to be enlarged, and z does nothing there" {
  var app = App.new(9), session = ui.Session.new((79, 24))
  expect draw(edit app, edit session, "z").contains("Please enlarge the window to 80 by 24.")
  session.resize((80, 24))
  expect draw(edit app, edit session).starts_with("Monday 8:00")
}

test "any keys can be pressed on any page, and nothing is cut off" (
  number: Int,
  choices: List<u8>,
) {
  set_time_limit(120s)
  var app = App.new(number), session = ui.Session.new((80, 24))
  _ = draw(edit app, edit session)
  for choice in choices {
    events = session.active_events()
    session.send_event(events[choice % events.size])
    screen = draw(edit app, edit session)
    expect not screen.contains("…")
  }
}

test "every screen of a well played game fits, with the latest news in full" {
  var game = Game.new(each(1..=4)), session = ui.Session.new((80, 24))
  while not game.is_over() {
    players.take_turn(edit game, :trace_and_soothe)
    var app = App.showing(game)
    screen = draw(edit app, edit session)
    expect not screen.contains("…")
    latest = script.words(app.game, app.game.journal.last() else panic("it's never empty"))
    expect screen.replace("\n", " ").contains(latest)
  }
}

// The status bar.

test "the status bar accounts for the sugar" {
  expect screen_after("").contains("Shelves 76 (12 to spare)   Pantries 0   Used 0")
  expect screen_after(" ").contains("Shelves 74 (12 to spare)   Pantries 2   Used 0")
}

test "all week, the status bar agrees with a count of what each household still needs" {
  strategy = each(Strategy.idle, :trace)
  var game = Game.new(2)
  while not game.is_over() {
    town = game.town
    nights = ["Thursday", "Wednesday", "Tuesday", "Monday"].find(calendar.day_name_at(town.now))
      else panic("it isn't Friday yet")

    var spare = Int(town.sugar.shelves)
    for person in Person.all {
      for night in 0..=nights {
        if town.sugar.pantry(person) <= night { spare -= 1 }
      }
    }

    var app = App.showing(game)
    expect press(edit app, "").contains(match spare.sign() {
      1 => "({spare} to spare)"
      0 => "(none to spare)"
      else => "({-spare} short)"
    })

    for _ in 0..5 { players.take_turn(edit game, strategy) }
  }
}

// The forecast.

test "the forecast takes the line under the map, until the week ends" {
  expect screen_after("").lines()[16]
    == "── Week 1 of 4 ── At this rate: sold out on Thursday " + "─".repeat(27)
  expect screen_after(idle_week).lines()[16] == "─".repeat(80)
}

test "the forecast warns her while there are still 12 to spare, and counts the sack's bags" {
  screen = screen_after("", town_number: 9)
  expect screen.contains("Shelves 76 (12 to spare)") and screen.contains("6 of 16 believe it")
  expect screen.contains("At this rate: sold out on Thursday")

  var app = calm_monday()
  expect press(edit app, "").contains("At this rate: 12 left on Friday")
  var thursday = calm_thursday(spare: 6, shoppers: 12)
  with_sack = press(edit thursday, "s")
  expect with_sack.contains("12+6 in sack") and with_sack.contains("At this rate: 6 left on Friday")
}

test "a longer chain brings the forecast forward, and so does one bag fewer" {
  (number, left, sugar, believers, day) = each(
    (3, 8, "Shelves 76 (12 to spare)   Pantries 0   Used 136", 9, "Thursday"),
    (3, 7, "Shelves 75 (11 to spare)   Pantries 0   Used 137", 9, "Wednesday"),
    (4, 1, "Shelves 69 (5 to spare)   Pantries 0   Used 211", 10, "Wednesday"),
  )

  var app = App.new(9, Week { number, left })
  screen = press(edit app, "")
  expect screen.contains(sugar) and screen.contains(" {believers} of 16 believe it")
  expect screen.contains("At this rate: sold out on {day}")
}

test "someone who takes fright after today's shopping is forecast to hoard from tomorrow" {
  var app = calm_monday()
  screen = press(edit app, keys_of("^<<<<^^a"))
  expect screen.contains("Cora turns pale.") and screen.contains("(12 to spare)")
  expect screen.contains("At this rate: 9 left on Friday")
}

test "only a forecast of selling out is red" {
  expect outlook(:sold_out_on(0)).style.color == :red
  expect outlook(:left_on_friday(1)).style == Style {}
}

// The question before quitting.

fn quits(edit app: App, keys: Str, size: (Int, Int)) -> Bool {
  var session = ui.Session.new(size)
  _ = draw(edit app, edit session, keys)
  session.has_quit()
}

fn has_quit_after(keys: Str) -> Bool {
  var app = App.new(3)
  quits(edit app, keys, (80, 24))
}

test "quitting asks first, but only if a game is under way" {
  expect has_quit_after("q") and has_quit_after(idle_week + "q") and has_quit_after(" qy")
  expect not has_quit_after(" qq") and screen_after(" qn") == screen_after(" ")
}

test "quitting asks first in a window that has been made too small" {
  var app = App.new(3)
  app.perform(:wait)
  expect not quits(edit app, "q", (70, 20))
  expect not quits(edit app, "n", (70, 20)) and press(edit app, "") == screen_after(" ")
  expect quits(edit app, "qy", (70, 20))
}

test "on any page and at any size, no one key ends a game that's under way, and q then y does" {
  size = each((80, 24), (79, 24), (80, 23), (20, 3), (200, 60))
  var app = App.new(3), session = ui.Session.new(size)
  app.perform(:wait)
  app.page = each(Page.help, :street, :notebook)
  _ = draw(edit app, edit session)
  for event in session.active_events() {
    var tried = copy app, fresh = ui.Session.new(size)
    fresh.send_event(event)
    _ = draw(edit tried, edit fresh)
    expect not fresh.has_quit() and tried.game.number == 3 and tried.game.town.now >= 1
  }

  expect quits(edit app, "qy", size)
}

// The questions before a replay or a new town.

test "after a win, n and r ask first, and n or Escape goes back to the page" {
  (key, question, answers) = each(
    (
      "n",
      "Begin a new town? You'd lose this month: town 20, week 2, with 12 bags left.",
      "y yes, give up this month  n no, go back",
    ),
    (
      "r",
      "Replay this week? You'd lose this win, which carries 12 bags on to week 2.",
      "y yes, give up this win  n no, go back",
    ),
  )

  var app = won_week_1()
  page = press(edit app, "")
  asking = press(edit app, key)
  expect asking.starts_with("Town 20:") and asking.lines()[22..] == [question, answers]
  expect press(edit app, each("n", escape)) == page
}

test "answering y after a win replays the week, or begins a new town" {
  var replayed = won_week_1(), begun = won_week_1()
  expect press(edit replayed, "ry") == screen_after("", town_number: 20)
  screen = press(edit begun, "ny")
  expect screen.contains("Week 1 of 4") and screen == screen_after("", begun.game.number)
}

test "after losing a later week only n asks first, and after losing the first neither does" {
  var app = App.new(9, Week { number: 2, left: 8 })
  monday = press(edit app, "")
  lost = press(edit app, idle_week + "\r")
  expect press(edit app, "n").contains("You'd lose this month: town 9, week 2, with 8 bags left.")
  expect press(edit app, "n") == lost and press(edit app, "r") == monday
  expect screen_after(idle_week + "\r" + each("n", "r"), town_number: 9).starts_with("Monday 8:00")
}

test "the question before a new town counts a single bag, and q and r do nothing while it's up" {
  var app = App.new(9, Week { number: 2, left: 1 })
  asking = press(edit app, idle_week + "\rn")
  expect asking.contains(
    "Begin a new town? You'd lose this month: town 9, week 2, with 1 bag left."
  )
  expect not quits(edit app, each("q", "r"), (80, 24)) and press(edit app, "") == asking
}

test "n asks just when quitting would leave a line, and r just when c is offered" {
  (number, is_won, key) = (each(1..=4), each(true, false), each("n", "r"))
  var app = ended_week(number, is_won)
  can_carry_on = press(edit app, "\r").contains("c carry on")
  should_ask = can_carry_on or (key == "n" and number > 1 and not is_won)
  screen = press(edit app, key)
  expect screen.contains("You'd lose") == should_ask and not screen.contains("…")
  if should_ask { expect press(edit app, "y").starts_with("Monday 8:00") }
  expect app.page == :street and app.game.town.now == 0
  expect app.game.week().number == if key == "r" { number } else { 1 }
}

test "a question leaves the closing page scrolled, and can be answered in a small window" {
  key = each("n", "r")
  var app = won_week_1(), other = won_week_1()
  scrolled = press(edit other, down.repeat(40))
  expect scrolled != press(edit app, "")
    and press(edit app, down.repeat(40) + key + "n") == scrolled

  _ = press(edit app, key)
  expect not quits(edit app, "n", (70, 20)) and app.page == :closing
  expect quits(edit app, "q", (70, 20))
}

// Calls `check` after every run of up to `depth` keys that the screen takes, other than y.
fn after_any_keys(take app: App, depth: Int, check: fn(App)) {
  check(app)
  if depth == 0 or not app.game.is_over() { return }
  var session = ui.Session.new((80, 24))
  _ = draw(edit app, edit session)
  for event in session.active_events() {
    if event is :key(:char('y'), _) { continue }
    var tried = copy app, fresh = ui.Session.new((80, 24))
    fresh.send_event(event)
    _ = draw(edit tried, edit fresh)
    after_any_keys(tried, depth - 1, check)
  }
}

test "once a week has ended, nothing but y loses her place in the month" {
  set_time_limit(120s)
  app = ended_week(each(1..=4), is_won: each(true, false))
  place = app.game.week_to_resume() else return
  after_any_keys(app, 3, later => {
    expect later.game.number == 9 and later.game.week_to_resume() == place
  })
}
