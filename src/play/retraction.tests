// How the retraction travels, played through the screen.
import ../app { App }
import ../scenes { app_after, calm_monday, closing_page_of, wait_until, with_ada, with_hetty }
import ../screens { down, keys_of, on_map, press, screen_after }
import ../streets

// By itself.

test "someone who is set right doesn't hear out a friend's rumor, but tells them the retraction" {
  var app = App.new(136)
  _ = press(edit app, keys_of("avvv<vv<^^^avvavv<^a^^^^vv>>>>>ala^al") + " ".repeat(15))
  expect app.game.town.rumor.belief(:bert) == :worried

  // She's four steps from Olive, so it takes one more to overhear her.
  var nearer = copy app
  expect press(edit nearer, keys_of(">")).contains(`Olive, to Bert: "Mabel has taken it all back!"`)

  screen = press(edit app, " ")
  expect screen.starts_with("Monday 12:45") and app.game.town.rumor.belief(:bert) == :set_right
  above_olive = app.game.town.position(:olive).toward(:north)
  expect on_map(screen, above_olive) == "ok" and not screen.contains("Bert, to Olive")

  expect press(edit app, " ".repeat(5)).contains("Shelves 57 ")
  expect app.game.town.basket(:bert) == 1
  expect closing_page_of(app).contains("Bert told by Olive, Mon 12:45")
}

test "the original teller takes it back at a believing friend's door, in their first chat" {
  var app = App.new(226)
  _ = press(edit app, keys_of("a>>>>>^av<<s>a>attta<<slavvv<<<<v<<a^^^^<^^^al"))
  expect app.game.town.rumor.is_retracted() and app.game.town.rumor.original_teller == :edgar
  expect press(edit app, " ".repeat(30)).starts_with("Monday 14:45")
  expect app.game.town.rumor.belief(:bert) == :set_right
  expect closing_page_of(app).contains("Bert told by Edgar, Mon 14:45")
}

// When she asks somebody to pass it on.

test "with nobody in reach, p does nothing" {
  screen = screen_after(down.repeat(3), town_number: 1)
  expect screen.contains("Nobody within reach")
  expect screen_after(down.repeat(3) + "p", town_number: 1) == screen
}

test "someone who isn't set right has nothing to pass on" {
  var app = App.new(9)
  screen = press(edit app, "p")
  expect screen.contains(`Kit: "I've nothing to pass on."`) and screen.contains("▸ Kit    worried")
  expect screen.contains("Monday 8:00")
}

test "someone who is set right in a calm town has nobody to tell" {
  var app = calm_monday()
  screen = press(edit app, "p")
  expect screen.contains(`Ned: "I've nobody to tell.`) and screen.contains("Monday 14:55")
}

test "someone who is set right says where they're going, which takes five minutes" {
  var app = with_hetty()
  screen = press(edit app, "p")
  expect screen.contains(`Hetty: "I'll go and have a word with Lil."`)
  expect screen.contains("Monday 13:25")
}

test "she can send somebody while she carries the sack, and the closing page shows the telling" {
  moves = "asa<<<<^^^^>>>>>a>>a>>vvvv<<s>>^^^^<la<<<<<<<<vvva^^^>>>>>>>>>>>>>>ala<<<<vvvvvvvv<v<v"
    + "<<<<<<<vvv>vvval^^^^^tl^sv^>>>>vvv"
  var app = app_after(moves, 13, "Tuesday 11:15", :olive)
  expect closing_page_of(app).contains("Ada told by Ivy, Tue 13:10")

  screen = press(edit app, "p")
  expect screen.contains("have a word with Ada.") and screen.contains("@S")
  expect screen.contains("Tuesday 11:20")
  expect closing_page_of(app).contains("Ada told by Olive, Tue 12:25")
}

test "someone who is sent on their way to the shop still buys their sugar" {
  var app = with_ada()
  expect press(edit app, "p").contains("have a word with Mabel.")
  wait_until(edit app, "Wednesday")
  expect app.game.town.rumor.belief(:mabel) == :set_right
  expect press(edit app, "").contains("Wednesday 8:00") and press(edit app, "").contains("Used 100")
}

test "a message is dropped at nightfall" {
  moves = "asa>>>>>a>a<<<s>>^^^lavvvvvvvvv<<<atala^^^<vv<v<alttl^>>^>>>>l^^<lvvvtl^^^^^>^^^^>>>>>>>"
    + "vvvlvvvv<<vs<<<<^^^^>><<vvvvvvv>vvv>>^^^^^^>.>>>>>^^^^vvvv<<s<<<<<vvtl..............t"
  var app = app_after(moves, 35, "Tuesday 17:50", :lil)
  expect press(edit app, "p").contains("have a word with Ivy.")
  expect press(edit app, " ").contains("Wednesday 8:00")
  town = app.game.town
  expect town.rumor.believes(:ivy) and town.position(:lil) == streets.doorstep(:lil)
  expect town.errands.walker(:lil).message_for is none
}
