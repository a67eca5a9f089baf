import random
import ./app { Page }
import ./game { Note, calm_week }
import ./people { Person }
import ./players { Strategy }
import ./scenes {
  app_after, calm_monday, calm_thursday, calm_wednesday, closing_page_of, ended_week, wait_until,
  walk_to, with_ada, with_hetty, won_week_1,
}
import ./screens { down, draw, escape, idle_week, keys_of, on_map, press, screen_after, up }
import ./stories

test "the week begins at the grocer's" {
  expect screen_after("").contains("Monday 8:00")
  expect screen_after("").contains("GROCER'S")
}

test "the arrows walk" {
  expect screen_after(down).contains("Monday 8:05")
  expect screen_after(up).contains("Monday 8:00")
}

test "the status bar accounts for the sugar" {
  expect screen_after("").contains("Shelves 76 (12 to spare)   Pantries 0   Used 0")
  expect screen_after(" ").contains("Shelves 74 (12 to spare)   Pantries 2   Used 0")
}

test "doing nothing empties the shelves" {
  expect screen_after(idle_week).contains("The shelves are bare,")
}

test "a finished game can be replayed, or followed by another" {
  expect screen_after(idle_week + "\rr") == screen_after("")
  expect screen_after(idle_week + "\rn").contains("Monday 8:00")
}

test "the first customer gives a lead, once he has seen the ledger" {
  expect screen_after("").contains("▸ Percy  worried")
  expect screen_after("a").contains("Let me see your ledger first.")
  expect screen_after("ala").replace("\n", " ").contains("I had it from Ned.")
  expect screen_after("ala").contains("? Ned, says Percy")
}

test "a stubborn first customer who asks for a full sack talks when she comes back with one" {
  expect screen_after("a", town_number: 1).contains("Mabel: \"Come back with a full sack,")
  expect screen_after("asa", town_number: 1).contains("? Edgar, says Mabel")
}

test "there's nobody to ask in an empty street" {
  screen = screen_after(down.repeat(3) + "a", town_number: 1)
  expect screen.contains("Nobody within reach") and screen.contains("Monday 8:15")
}

test "reading the help or the notebook takes no time" {
  expect screen_after("?a\rnl n") == screen_after("")
}

fn has_quit_after(keys: Str) -> Bool {
  var app = App.new(3)
  quits(edit app, keys, (80, 24))
}

fn quits(edit app: App, keys: Str, size: (Int, Int)) -> Bool {
  var session = ui.Session.new(size)
  _ = draw(edit app, edit session, keys)
  session.has_quit()
}

test "quitting asks first, but only if a game is under way" {
  expect has_quit_after("q") and has_quit_after(idle_week + "q") and has_quit_after(" qy")
  expect not has_quit_after(" qq") and screen_after(" qn") == screen_after(" ")
}

test "quitting asks first in a window that has been made too small" {
  var app = App.new(3)
  app.perform(:wait)
  expect not quits(edit app, "q", (70, 20))
  expect not quits(edit app, "n", (70, 20)) and press(edit app, "") == screen_after(" ")
  expect quits(edit app, "qy", (70, 20))
}

test "on any page and at any size, no one key ends a game that's under way, and q then y does" {
  size = each((80, 24), (79, 24), (80, 23), (20, 3), (200, 60))
  var app = App.new(3), session = ui.Session.new(size)
  app.perform(:wait)
  app.page = each(Page.help, :street, :notebook)
  _ = draw(edit app, edit session)
  for event in session.active_events() {
    var tried = copy app, fresh = ui.Session.new(size)
    fresh.send_event(event)
    _ = draw(edit tried, edit fresh)
    expect not fresh.has_quit() and tried.game.number == 3 and tried.game.town.now >= 1
  }

  expect quits(edit app, "qy", size)
}

test "a window of any size is drawn, and a small one pauses the game" (
  columns: u8,
  rows: u8,
  shown: Page,
) {
  var app = App.new(3)
  app.page = shown
  _ = press(edit app, " ", (Int(columns), Int(rows)))
  expect (app.game.town.now == 1) == (shown == :street and columns >= 80 and rows >= 24)
}

test "all week, the status bar agrees with a count of what each household still needs" {
  strategy = each(Strategy.idle, :trace)
  var game = Game.new(2)
  while not game.is_over() {
    town = game.town
    nights = ["Thursday", "Wednesday", "Tuesday", "Monday"].find(calendar.day_name(town.now))
      else panic("it isn't Friday yet")

    var spare = Int(town.sugar.shelves)
    for person in Person.all {
      for night in 0..=nights {
        if town.sugar.pantry(person) <= night { spare -= 1 }
      }
    }

    var app = App.showing(game)
    expect press(edit app, "").contains(match spare.sign() {
      1 => "({spare} to spare)"
      0 => "(none to spare)"
      else => "({-spare} short)"
    })

    for _ in 0..5 { players.take_turn(edit game, strategy) }
  }
}

test "any keys can be pressed on any page, and nothing is cut off" (
  number: Int,
  choices: List<u8>,
) {
  set_time_limit(120s)
  var app = App.new(number), session = ui.Session.new((80, 24))
  _ = draw(edit app, edit session)
  for choice in choices {
    events = session.active_events()
    session.send_event(events[choice % events.size])
    screen = draw(edit app, edit session)
    expect not screen.contains("…")
  }
}

test "every screen of a well played game fits, with the latest news in full" {
  var game = Game.new(each(1..=4)), session = ui.Session.new((80, 24))
  while not game.is_over() {
    players.take_turn(edit game, :trace_and_soothe)
    var app = App.showing(game)
    screen = draw(edit app, edit session)
    expect not screen.contains("…")
    latest = script.words(app.game, app.game.journal.last() else panic("it's never empty"))
    expect screen.replace("\n", " ").contains(latest)
  }
}

test "a customer who is kept talking all day still shops before closing time" {
  screen = screen_after("a".repeat(120), town_number: 9)
  expect screen.contains("Tuesday 8:00") and screen.contains("Used 16")
  expect not screen.contains("13 to spare")
}

test "she isn't offered Friday until the sack is back" {
  var app = calm_thursday(spare: 6, shoppers: 12)
  screen = press(edit app, "s")
  expect screen.contains("12+6 in sack (6 to spare)") and screen.contains("0 of 16 believe it")
  expect screen.contains("All is calm. Take the sack")
  expect not screen.replace("At this rate: 6 left on Friday", "").contains("Friday")
  expect press(edit app, "z").contains("Thursday 9:05")

  back = press(edit app, "s")
  expect back.contains("All is calm. Press z") and not back.contains("Take the sack")
  expect press(edit app, "z").contains("Friday 8:00") and app.game.town.ending() == :delivered
  expect press(edit app, "\r").starts_with("Town 1: plenty of sugar!")
}

test "if she keeps the sack anyway, the grocer sends for it, and the shelves last" {
  var app = calm_thursday(spare: 6, shoppers: 12)
  _ = press(edit app, "s")
  while app.game.has_sack() { app.perform(:wait) }
  screen = press(edit app, "")
  expect screen.starts_with("Thursday")
  expect screen.contains("sends a boy running") and not screen.contains("@S")
  expect press(edit app, "z").contains("Friday 8:00")
  expect press(edit app, "\r").contains("6 on the shelves,")
}

test "picking up the sack doesn't lose a calm town, even as the last bags on show are sold" {
  var app = calm_thursday(spare: 5, shoppers: 3, at_counter: 2)
  screen = press(edit app, "")
  expect screen.contains("Shelves 8 (5 to spare)") and screen.contains("All is calm. Press z")
  expect press(edit app, "s").contains("sends a boy running") and app.game.town.ending() is none
  expect press(edit app, "z").contains("Friday 8:00") and app.game.town.ending() == :delivered
}

test "holding the sack doesn't frighten a calm town, though the shelves look nearly bare" {
  var app = calm_thursday(spare: 7, shoppers: 1)
  screen = press(edit app, "s")
  expect screen.contains("2+6 in sack (7 to spare)") and screen.contains("0 of 16 believe it")
  while app.game.town.sugar.shelves == 8 { app.perform(:wait) }
  later = press(edit app, "")
  expect later.contains("1+6 in sack (7 to spare)") and later.contains("0 of 16 believe it")
  expect press(edit app, "z".repeat(10)).contains("Friday 8:00")
    and app.game.town.sugar.shelves == 7
}

test "she isn't offered Friday in a town that was calmed too late" {
  var app = calm_thursday(spare: -1, shoppers: 12)
  screen = press(edit app, "")
  expect screen.contains("(1 short)") and screen.contains("0 of 16 believe it")
  expect not app.game.has_sack() and screen.contains("z an hour")
}

test "thin shelves don't spoil the wait for Friday" {
  var app = calm_wednesday()
  expect press(edit app, "").contains("All is calm. Press z")
  expect press(edit app, "z").contains("Friday 8:00") and app.game.town.ending() == :delivered
  expect press(edit app, "\r").contains("bags: 2 on the shelves,")
}

test "nor does a basket that's still on its way home" {
  var app = calm_monday()
  expect press(edit app, "z").contains("Friday 8:00") and app.game.town.ending() == :delivered
  screen = press(edit app, "\r" + down.repeat(30))
  expect screen.lines().any(line => line.starts_with("Never believed it:") and line.contains("Kit"))
  expect press(edit app, "").contains("bags: 12 on the shelves,")
}

test "her own question can still start the rumor again" {
  var app = calm_monday()
  walk_to(edit app, :cora)
  screen = press(edit app, "")
  expect screen.contains("▸ Cora   unaware") and screen.contains("All is calm")
  after = press(edit app, "a")
  expect after.contains("Cora turns pale.") and after.contains("▸ Cora   worried")
  expect not after.contains("All is calm")
}

// The words of the latest answer that this person gave.
fn last_answer(app: App, person: Person) -> Text {
  event = app.game.journal.last_where(event => event is :asked(who, _, _) and who == person)
  script.words(app.game, event else panic("she hasn't asked {person}"))
}

fn quotes_story(words: Str, town_number: Int) -> Bool {
  stories.of_week(town_number, 1).versions.any(version => words.contains(version))
}

test "a witness speaks of the basket, and someone who was told the story quotes it" {
  var app = App.new(94)
  screen = press(edit app, keys_of("a<<<<avavvv>a")).replace("\n", " ")
  (lil, flo) = (last_answer(app, :lil), last_answer(app, :flo))
  expect screen.contains(lil) and screen.contains(flo)
  expect flo.contains("They say the wholesaler has stopped the sugar. I had it from Edgar.")
  expect lil.contains("Hetty's basket") and not quotes_story(lil, 94)
}

test "someone who had it from a witness tells a taller tale of the same basket" {
  var app = App.new(151)
  screen = press(edit app, keys_of("a<<<<^a^^^tavvvva>>>>tata")).replace("\n", " ")
  (dot, kit) = (last_answer(app, :dot), last_answer(app, :kit))
  expect screen.contains(dot) and screen.contains(kit)
  expect kit.contains("Edgar") and kit.contains("I had it from Dot.") and not kit.contains("ants")
  expect dot.contains("Edgar's basket") and not dot.contains("ants")
}

test "someone whom her question frightened blames that, and quotes no story" {
  var app = calm_monday()
  walk_to(edit app, :cora)
  screen = press(edit app, "aa").replace("\n", " ")
  cora = last_answer(app, :cora)
  expect screen.contains(cora) and cora.contains("it was you who put it in my head!")
  expect not quotes_story(cora, 20)
}

test "the forecast warns her while there are still 12 to spare, and counts the sack's bags" {
  screen = screen_after("", town_number: 9)
  expect screen.contains("Shelves 76 (12 to spare)") and screen.contains("6 of 16 believe it")
  expect screen.contains("At this rate: sold out on Thursday")

  var app = calm_monday()
  expect press(edit app, "").contains("At this rate: 12 left on Friday")
  var thursday = calm_thursday(spare: 6, shoppers: 12)
  with_sack = press(edit thursday, "s")
  expect with_sack.contains("12+6 in sack") and with_sack.contains("At this rate: 6 left on Friday")
}

test "someone who takes fright after today's shopping is forecast to hoard from tomorrow" {
  var app = calm_monday()
  screen = press(edit app, keys_of("^<<<<^^a"))
  expect screen.contains("Cora turns pale.") and screen.contains("(12 to spare)")
  expect screen.contains("At this rate: 9 left on Friday")
}

test "the forecast takes the line under the map, until the week ends" {
  expect screen_after("").lines()[16]
    == "── Week 1 of 4 ── At this rate: sold out on Thursday " + "─".repeat(27)
  expect screen_after(idle_week).lines()[16] == "─".repeat(80)
}

test "only a forecast of selling out is red" {
  expect outlook(:sold_out_on(0)).style.color == :red
  expect outlook(:left_on_friday(1)).style == Style {}
}

test "a later week opens with last Friday's bags and a delivery, and accounts for the month" {
  var app = App.new(9, Week { number: 4, left: 1 })
  screen = press(edit app, "")
  expect screen.contains("Shelves 69 (5 to spare)   Pantries 0   Used 211")
  expect screen.contains("Monday 8:00") and screen.contains("Week 4 of 4")
  expect press(edit app, idle_week + "\r").contains("Of 280 bags: 0 on the shelves,")
}

test "a longer chain brings the forecast forward, and so does one bag fewer" {
  (number, left, sugar, believers, day) = each(
    (3, 8, "Shelves 76 (12 to spare)   Pantries 0   Used 136", 9, "Thursday"),
    (3, 7, "Shelves 75 (11 to spare)   Pantries 0   Used 137", 9, "Wednesday"),
    (4, 1, "Shelves 69 (5 to spare)   Pantries 0   Used 211", 10, "Wednesday"),
  )

  var app = App.new(9, Week { number, left })
  screen = press(edit app, "")
  expect screen.contains(sugar) and screen.contains(" {believers} of 16 believe it")
  expect screen.contains("At this rate: sold out on {day}")
}

test "after a win, c carries on to a new rumor in the same town" {
  var app = calm_monday()
  expect press(edit app, "z\r").contains("c carry on")
  friday = copy app.game
  expect friday.town.rumor.original_teller == :ned and friday.story().sight.contains("shelf")

  screen = press(edit app, "c")
  expect screen.contains("Monday 8:00") and screen.contains("Week 2 of 4")
  expect screen.contains("Shelves 80 (16 to spare)   Pantries 0   Used 64")
  expect app.game.town.rumor.original_teller != :ned and app.game.story() != friday.story()

  notebook = press(edit app, "n")
  expect notebook.count(" worried ") == 8 and notebook.count(" unaware ") == 8
  for at, person in Person.all {
    line = notebook.lines()[3 + at]
    friends = friday.town.rumor.friendships.friends_of(person)
    expect line[25..52].is_blank() and app.game.note(person) == Note {}
    expect line[52..] == friends.map(friend => friend.title.first_bytes(2)).join(" ")
  }
}

test "every hoarded bag is missed the next week" {
  var app = calm_wednesday()
  expect press(edit app, "z\r").contains("2 on the shelves, 10 in pantries and 64 used.")
  screen = press(edit app, "c")
  expect screen.contains("Shelves 70 (6 to spare)   Pantries 0   Used 74")
  expect screen.contains("At this rate: sold out on Wednesday")
}

test "after a loss she can't carry on, but can replay that week or begin a new month" {
  week = each(month.first_week, Week { number: 2, left: 3 }, Week { number: 4, left: 1 })
  var app = App.new(9, week)
  monday = press(edit app, "")
  lost = press(edit app, idle_week + "\r")
  expect lost.contains("it made itself true") and not lost.contains("carry on")
  expect press(edit app, "c") == lost
  expect press(edit app, "r") == monday
  screen = press(edit app, idle_week + if week.number == 1 { "\rn" } else { "\rny" })
  expect screen.contains("Week 1 of 4") and screen.contains("Shelves 76 (12 to spare)")
}

test "a week that she has won can be replayed with its opening bags too" {
  week = Week { number: 2, left: 12 }
  var app = App.showing(calm_week(1, week)), fresh = App.new(1, week)
  expect press(edit app, "\r").contains("c carry on")
  expect press(edit app, "ry") == press(edit fresh, "")
}

test "a week that she carries on to shows the same screens as one begun afresh, key for key" {
  set_time_limit(120s)
  var carried = calm_monday(), fresh = App.new(20, Week { number: 2, left: 12 })
  expect press(edit carried, "\tz\r" + down + "c") == press(edit fresh, "")

  var rng = random.new(each(1..=8))
  moves = "^^vv<<>>..ttaallsszn?"
  while not fresh.game.is_over() {
    at = rng.below(moves.size)
    key = if fresh.page == :street { keys_of(moves[at..at + 1]) } else { "\r" }
    expect press(edit carried, key) == press(edit fresh, key)
  }

  expect press(edit carried, "\r") == press(edit fresh, "\r") and fresh.page == :closing
}

test "someone who isn't set right has nothing to pass on" {
  var app = App.new(9)
  screen = press(edit app, "p")
  expect screen.contains(`Kit: "I've nothing to pass on."`) and screen.contains("▸ Kit    worried")
  expect screen.contains("Monday 8:00")
}

test "someone who is set right in a calm town has nobody to tell" {
  var app = calm_monday()
  screen = press(edit app, "p")
  expect screen.contains(`Ned: "I've nobody to tell.`) and screen.contains("Monday 14:55")
}

test "with nobody in reach, p does nothing" {
  screen = screen_after(down.repeat(3), town_number: 1)
  expect screen.contains("Nobody within reach")
  expect screen_after(down.repeat(3) + "p", town_number: 1) == screen
}

test "someone who is set right says where they're going, which takes five minutes" {
  var app = with_hetty()
  screen = press(edit app, "p")
  expect screen.contains(`Hetty: "I'll go and have a word with Lil."`)
  expect screen.contains("Monday 13:25")
}

test "she can send somebody while she carries the sack, and the closing page shows the telling" {
  moves = "asa<<<<^^^^>>>>>a>>a>>vvvv<<s>>^^^^<la<<<<<<<<vvva^^^>>>>>>>>>>>>>>ala<<<<vvvvvvvv<v<v"
    + "<<<<<<<vvv>vvval^^^^^tl^sv^>>>>vvv"
  var app = app_after(moves, 13, "Tuesday 11:15", :olive)
  expect closing_page_of(app).contains("Ada told by Ivy, Tue 13:10")

  screen = press(edit app, "p")
  expect screen.contains("have a word with Ada.") and screen.contains("@S")
  expect screen.contains("Tuesday 11:20")
  expect closing_page_of(app).contains("Ada told by Olive, Tue 12:25")
}

test "someone who is sent on their way to the shop still buys their sugar" {
  var app = with_ada()
  expect press(edit app, "p").contains("have a word with Mabel.")
  wait_until(edit app, "Wednesday")
  expect app.game.town.rumor.belief(:mabel) == :set_right
  expect press(edit app, "").contains("Wednesday 8:00") and press(edit app, "").contains("Used 100")
}

test "an errand ends at nightfall" {
  moves = "asa>>>>>a>a<<<s>>^^^lavvvvvvvvv<<<atala^^^<vv<v<alttl^>>^>>>>l^^<lvvvtl^^^^^>^^^^>>>>>>>"
    + "vvvlvvvv<<vs<<<<^^^^>><<vvvvvvv>vvv>>^^^^^^>.>>>>>^^^^vvvv<<s<<<<<vvtl..............t"
  var app = app_after(moves, 35, "Tuesday 17:50", :lil)
  expect press(edit app, "p").contains("have a word with Ivy.")
  expect press(edit app, " ").contains("Wednesday 8:00")
  town = app.game.town
  expect town.rumor.believes(:ivy) and town.position(:lil) == streets.doorstep(:lil)
  expect town.errands.walker(:lil).word_for is none
}

test "someone who is set right doesn't hear out a friend's rumor, but tells them the retraction" {
  var app = App.new(136)
  _ = press(edit app, keys_of("avvv<vv<^^^avvavv<^a^^^^vv>>>>>ala^al") + " ".repeat(15))
  expect app.game.town.rumor.belief(:bert) == :worried

  // She's four steps from Olive, so it takes one more to overhear her.
  var nearer = copy app
  expect press(edit nearer, keys_of(">")).contains(`Olive, to Bert: "Mabel has taken it all back!"`)

  screen = press(edit app, " ")
  expect screen.starts_with("Monday 12:45") and app.game.town.rumor.belief(:bert) == :set_right
  above_olive = app.game.town.position(:olive).toward(:north)
  expect on_map(screen, above_olive) == "ok" and not screen.contains("Bert, to Olive")

  expect press(edit app, " ".repeat(5)).contains("Shelves 57 ")
  expect app.game.town.basket(:bert) == 1
  expect closing_page_of(app).contains("Bert told by Olive, Mon 12:45")
}

test "the original teller takes it back at a believing friend's door, in their first chat" {
  var app = App.new(226)
  _ = press(edit app, keys_of("a>>>>>^av<<s>a>attta<<slavvv<<<<v<<a^^^^<^^^al"))
  expect app.game.town.rumor.is_retracted() and app.game.town.rumor.original_teller == :edgar
  expect press(edit app, " ".repeat(30)).starts_with("Monday 14:45")
  expect app.game.town.rumor.belief(:bert) == :set_right
  expect closing_page_of(app).contains("Bert told by Edgar, Mon 14:45")
}

test "after a win, n and r ask first, and n or Escape goes back to the page" {
  (key, question, answers) = each(
    (
      "n",
      "Begin a new town? You'd lose this month: town 20, week 2, with 12 bags left.",
      "y yes, give up this month  n no, go back",
    ),
    (
      "r",
      "Replay this week? You'd lose this win, which carries 12 bags on to week 2.",
      "y yes, give up this win  n no, go back",
    ),
  )

  var app = won_week_1()
  page = press(edit app, "")
  asking = press(edit app, key)
  expect asking.starts_with("Town 20:") and asking.lines()[22..] == [question, answers]
  expect press(edit app, each("n", escape)) == page
}

test "y then replays the week, or begins a new town" {
  var replayed = won_week_1(), begun = won_week_1()
  expect press(edit replayed, "ry") == screen_after("", town_number: 20)
  screen = press(edit begun, "ny")
  expect screen.contains("Week 1 of 4") and screen == screen_after("", begun.game.number)
}

test "after losing a later week only n asks first, and after losing the first neither does" {
  var app = App.new(9, Week { number: 2, left: 8 })
  monday = press(edit app, "")
  lost = press(edit app, idle_week + "\r")
  expect press(edit app, "n").contains("You'd lose this month: town 9, week 2, with 8 bags left.")
  expect press(edit app, "n") == lost and press(edit app, "r") == monday
  expect screen_after(idle_week + "\r" + each("n", "r"), town_number: 9).starts_with("Monday 8:00")
}

// Calls `check` after every run of up to `depth` keys that the screen takes, other than y.
fn after_any_keys(take app: App, depth: Int, check: fn(App)) {
  check(app)
  if depth == 0 or not app.game.is_over() { return }
  var session = ui.Session.new((80, 24))
  _ = draw(edit app, edit session)
  for event in session.active_events() {
    if event is :key(:char('y'), _) { continue }
    var tried = copy app, fresh = ui.Session.new((80, 24))
    fresh.send_event(event)
    _ = draw(edit tried, edit fresh)
    after_any_keys(tried, depth - 1, check)
  }
}

test "once a week has ended, nothing but y loses her place in the month" {
  set_time_limit(120s)
  app = ended_week(each(1..=4), is_won: each(true, false))
  place = app.game.week_to_resume() else return
  after_any_keys(app, 3, later => {
    expect later.game.number == 9 and later.game.week_to_resume() == place
  })
}

test "n asks just when quitting would leave a line, and r just when c is offered" {
  (number, is_won, key) = (each(1..=4), each(true, false), each("n", "r"))
  var app = ended_week(number, is_won)
  can_carry_on = press(edit app, "\r").contains("c carry on")
  should_ask = can_carry_on or (key == "n" and number > 1 and not is_won)
  screen = press(edit app, key)
  expect screen.contains("You'd lose") == should_ask and not screen.contains("…")
  if should_ask { expect press(edit app, "y").starts_with("Monday 8:00") }
  expect app.page == :street and app.game.town.now == 0
  expect app.game.week().number == if key == "r" { number } else { 1 }
}

test "the question leaves the page scrolled as it was, and can be answered in a small window" {
  key = each("n", "r")
  var app = won_week_1(), other = won_week_1()
  scrolled = press(edit other, down.repeat(40))
  expect scrolled != press(edit app, "")
    and press(edit app, down.repeat(40) + key + "n") == scrolled

  _ = press(edit app, key)
  expect not quits(edit app, "n", (70, 20)) and app.page == :closing
  expect quits(edit app, "q", (70, 20))
}

test "a stubborn witness holds out for the sack without promising a teller's name" {
  var app = App.new(36)
  screen = press(edit app, keys_of("avv>svvl>p^^v^a"))
  expect app.game.town.rumor.first_hearing(:jonah)?.source == :basket_of(:lil)
  expect screen.contains("▸ Jonah  worried")
  expect screen.contains(`Jonah: "Come back with a full sack, and I'll tell you how I know."`)
}

test "someone who has believed it doesn't deny that over the ledger" {
  var app = calm_monday()
  expect press(edit app, "l").contains(`Ned: "Very neat. I've stopped worrying, you know."`)
}

test "someone who hasn't believed it wasn't worried, and the news still says so once they are" {
  var app = App.new(36)
  said = `Jonah: "Very neat. I wasn't worried, you know."`
  screen = press(edit app, keys_of("avv>svvl"))
  expect screen.contains("▸ Jonah  unaware") and screen.contains(said)
  expect press(edit app, keys_of(">p^^v^a")).contains("▸ Jonah  worried")
  expect app.game.journal.any(event => script.words(app.game, event).ends_with(said))
}
