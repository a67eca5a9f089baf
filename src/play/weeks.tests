// Going from one week to the next, played through the screen.
import random
import ../app { App }
import ../game { Note, calm_week }
import ../month { Week }
import ../people { Person }
import ../scenes { calm_monday, calm_wednesday }
import ../screens { down, idle_week, keys_of, press, screen_after }

// Carrying on.

test "after a win, c carries on to a new rumor in the same town" {
  var app = calm_monday()
  expect press(edit app, "z\r").contains("c carry on")
  friday = copy app.game
  expect friday.town.rumor.original_teller == :ned and friday.story().sight.contains("shelf")

  screen = press(edit app, "c")
  expect screen.contains("Monday 8:00") and screen.contains("Week 2 of 4")
  expect screen.contains("Shelves 80 (16 to spare)   Pantries 0   Used 64")
  expect app.game.town.rumor.original_teller != :ned and app.game.story() != friday.story()

  notebook = press(edit app, "n")
  expect notebook.count(" worried ") == 8 and notebook.count(" unaware ") == 8
  for at, person in Person.all {
    line = notebook.lines()[3 + at]
    friends = friday.town.rumor.friendships.friends_of(person)
    expect line[25..52].is_blank() and app.game.note(person) == Note {}
    expect line[52..] == friends.map(friend => friend.title.first_bytes(2)).join(" ")
  }
}

test "a later week opens with last Friday's bags and a delivery, and accounts for the month" {
  var app = App.new(9, Week { number: 4, left: 1 })
  screen = press(edit app, "")
  expect screen.contains("Shelves 69 (5 to spare)   Pantries 0   Used 211")
  expect screen.contains("Monday 8:00") and screen.contains("Week 4 of 4")
  expect press(edit app, idle_week + "\r").contains("Of 280 bags: 0 on the shelves,")
}

test "every hoarded bag is missed the next week" {
  var app = calm_wednesday()
  expect press(edit app, "z\r").contains("2 on the shelves, 10 in pantries and 64 used.")
  screen = press(edit app, "c")
  expect screen.contains("Shelves 70 (6 to spare)   Pantries 0   Used 74")
  expect screen.contains("At this rate: sold out on Wednesday")
}

test "a week that she carries on to shows the same screens as one begun afresh, key for key" {
  set_time_limit(120s)
  var carried = calm_monday(), fresh = App.new(20, Week { number: 2, left: 12 })
  expect press(edit carried, "\tz\r" + down + "c") == press(edit fresh, "")

  var rng = random.new(each(1..=8))
  moves = "^^vv<<>>..ttaallsszn?"
  while not fresh.game.is_over() {
    at = rng.below(moves.size)
    key = if fresh.page == :street { keys_of(moves[at..at + 1]) } else { "\r" }
    expect press(edit carried, key) == press(edit fresh, key)
  }

  expect press(edit carried, "\r") == press(edit fresh, "\r") and fresh.page == :closing
}

// Losing and replaying.

test "doing nothing empties the shelves" {
  expect screen_after(idle_week).contains("The shelves are bare,")
}

test "a finished game can be replayed, or followed by another" {
  expect screen_after(idle_week + "\rr") == screen_after("")
  expect screen_after(idle_week + "\rn").contains("Monday 8:00")
}

test "after a loss she can't carry on, but can replay that week or begin a new month" {
  week = each(month.first_week, Week { number: 2, left: 3 }, Week { number: 4, left: 1 })
  var app = App.new(9, week)
  monday = press(edit app, "")
  lost = press(edit app, idle_week + "\r")
  expect lost.contains("it made itself true") and not lost.contains("carry on")
  expect press(edit app, "c") == lost
  expect press(edit app, "r") == monday
  screen = press(edit app, idle_week + if week.number == 1 { "\rn" } else { "\rny" })
  expect screen.contains("Week 1 of 4") and screen.contains("Shelves 76 (12 to spare)")
}

test "a week that she has won can be replayed with its opening bags too" {
  week = Week { number: 2, left: 12 }
  var app = App.showing(calm_week(1, week)), fresh = App.new(1, week)
  expect press(edit app, "\r").contains("c carry on")
  expect press(edit app, "ry") == press(edit fresh, "")
}
