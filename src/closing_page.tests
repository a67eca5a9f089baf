import ./app { App }
import ./game { calm_week }
import ./month { Week }
import ./players
import ./screens { down, idle_week, keys_of, press, screen_after, up }

// What it says.

test "the closing page has the accounts and the family tree, which scrolls" {
  screen = screen_after(idle_week + "\r")
  expect screen.contains("Town 3: it made itself true on") and screen.contains("0 on the shelves")
  expect screen.contains("Ada saw an ant on the shop's step") and screen.contains("Ivy told by Ada")
  expect screen.contains(`"there are ants at the grocer's", and grew to "the army has been`)
  both = screen + screen_after(idle_week + "\r" + down.repeat(20))
  for person in Person.all { expect both.contains(person.title) }
}

test "a win by three bags is headed as a spoonful, and a win by four as plenty" {
  (number, moves, bags, headline) = each(
    (4, "avvv>vva^^^^svvvvata^^avvv<<a^^^^^svv>la^^^<al", 3, "the shelves lasted, by a spoonful."),
    (95, "a>>>>>^^^alavvvv<^<<<<<<v<a^>>>>>>atavvval", 4, "plenty of sugar!"),
  )

  screen = screen_after(keys_of(moves) + idle_week + "\r", town_number: number)
  expect screen.starts_with("Town {number}: {headline} ")
  expect screen.contains("bags: {bags} on the shelves,")
}

test "the last week's tree begins with a chain of ten from the weekend" {
  var app = App.new(9, Week { number: 4, left: 1 })
  screen = press(edit app, idle_week + "\r")
  rows = family_tree.of_rumor(app.game.town.rumor, app.game.story(), 4)
  for at, row in rows {
    expect row.source.ends_with(", at the weekend") == (at < 10)
    if at < 10 {
      expect screen.contains("{row.branches}{row.who.title} {row.source}")
    }
  }
}

test "winning week 4 wins the month, with a verdict on the bags left" {
  (bags, verdict) = each(
    (5, "kept on"),
    (8, "kept on"),
    (9, "get a raise"),
    (16, "get a raise"),
    (17, "made a partner"),
    (24, "made a partner"),
  )

  var app = App.showing(calm_week(9, Week { number: 4, left: bags - 4 }))
  screen = press(edit app, "\r")
  expect screen.contains("won the month, with {bags} bags left out of a possible 24.")
  for words in ["kept on", "get a raise", "made a partner"] {
    expect screen.contains(words) == (words == verdict)
  }

  expect not screen.contains("carry on") and press(edit app, "c") == screen
}

test "every closing page names its week and its scroll keys, and says what its colors mean" {
  week = Week { number: each(1..=4), left: 8 }
  (number, is_won) = (each(9, Int.min_value()), each(true, false))
  game = if is_won { calm_week(number, week) } else { players.play(number, :idle, week: week) }
  var app = App.showing(game)
  top = press(edit app, "\r")
  expect top.contains("won the month") == (is_won and week.number == 4)
  for screen in [top, press(edit app, down.repeat(40))] {
    expect screen.lines()[0].ends_with("Week {week.number} of 4") and not screen.contains("…")
    expect screen.contains("Scroll with Up, Down, Page Up, Page Down, Home and End.")
    expect screen.contains("moods:  unaware  worried  frantic  reassured  set right")
  }
}

// Scrolling.

test "scrolling through the closing page shows every row of both trees, in order" {
  game = players.play_carelessly(each(1..=6))
  rumor = game.town.rumor
  rows = family_tree.of_rumor(rumor, game.story(), 1) + family_tree.of_retraction(rumor)
  var app = App.showing(game), seen = 0
  app.page = :closing
  for scrolled in 0..=rows.size {
    for line in press(edit app, down.repeat(scrolled)).lines() {
      row = rows.get(seen) else break
      if line.starts_with("{row.branches}{row.who.title} {row.source}") { seen += 1 }
    }
  }

  expect seen == rows.size
}

test "the closing page's scroll keys all work, and the next one opens at its top" {
  (page_up, page_down, home, end) = ("\x1b[5~", "\x1b[6~", "\x1b[H", "\x1b[F")
  lost = idle_week + "\r"
  top = screen_after(lost)
  for (there, back) in [(down, up), (page_down, page_up), (end, home), (end, "r" + lost)] {
    expect screen_after(lost + there) != top and screen_after(lost + there + back) == top
  }
}
