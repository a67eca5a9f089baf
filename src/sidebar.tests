import random
import ./game { week_ended_beside_teller }
import ./players
import ./scenes { through_16_weeks, with_ada, with_hetty }
import ./screens { keys_of, press, screen_after, sidebar_rows }

// Who is within reach.

test "the sidebar counts everyone within reach, if there are more than it lists" {
  var app = App.new(39)
  lines = press(edit app, "zz").lines()
  expect lines[0].starts_with("Monday 10:00") and lines[1].ends_with(" 6 with you (Tab: next)")
  for (row, name) in [(2, "▸ Olive"), (4, "  Bert"), (5, "  Edgar"), (6, "  Jonah")] {
    expect lines[row].contains(name)
  }

  reached = List.filled_by(6, i => screen_after("zz" + "\t".repeat(i), town_number: 39))
  for name in ["Kit", "Percy"] { expect reached.any(screen => screen.contains("▸ {name}")) }
}

fn check_company(screen: Str, app: App) {
  near = Person.all.filter(person => app.game.town.position(person).distance(app.game.at) <= 2)
  rows = sidebar_rows(screen)[..7]
  listed = Person.all.filter(person => rows.any(row => row.contains(" {person.title} ")))
  expect listed.size == min(near.size, 4) and listed.all(person => near.has(person))
  expect rows[0] == match near.size {
    0 => "Nobody within reach"
    1 => "With you"
    2..=4 => "With you (Tab: next)"
    else => "{near.size} with you (Tab: next)"
  }
}

test "all through 16 weeks, everyone within reach is listed or counted" {
  set_time_limit(120s)
  var crowds = Set<Int>()
  through_16_weeks((screen, app) => {
    check_company(screen, app)
    crowds.add(app.game.nearby().size)
  })

  for size in 0..=6 { expect crowds.has(size) }
}

// The offer of p.

const offer = "Press p to pass it on."

test "p is offered just when she's with someone who is set right, and every other key still shows" {
  set_time_limit(120s)
  var seen = Set<(Bool, Bool)>(), was_crowded = false
  for number in 1..=3 {
    var game = Game.new(number), rng = random.new(number)
    while not game.is_over() {
      var app = App.showing(game)
      screen = press(edit app, "")
      is_set_right = screen.lines()[2].contains("set right")
      expect screen.contains(offer) == is_set_right and not screen.contains("…")
      long_wait = if game.is_quiet() { "z to Friday" } else { "z an hour" }
      expect screen.lines()[23]
        == "a ask  l ledger  s sack  space wait  {long_wait}  n notebook  ? help  q quit"
      if game.nearby().size >= 4 and is_set_right { was_crowded = true }
      seen.add((is_set_right, game.is_quiet()))
      for _ in 0..3 { players.take_careless_turn(edit game, edit rng) }
    }
  }

  expect seen.size == 4 and was_crowded
}

test "p is offered when she meets someone who is set right" {
  var app = with_hetty()
  expect press(edit app, "").contains(offer)
}

test "the offer of p follows Tab from one person to the next" {
  var app = with_ada()
  expect press(edit app, "").contains(offer)
  screen = press(edit app, "\t")
  expect screen.contains("▸ Ned    unaware") and not screen.contains(offer)
  expect press(edit app, "p").contains(`Ned: "I've nothing to pass on."`)
}

test "p isn't offered while she's asked about quitting, or once the week has ended" {
  var app = with_hetty()
  screen = press(edit app, "qp")
  expect screen.contains("Monday 13:20") and not screen.contains(offer)

  var ended = App.showing(week_ended_beside_teller())
  last = press(edit ended, "")
  expect last.lines()[2].contains("set right") and not last.contains(offer)
  expect press(edit ended, "p") == last
}

// The believers and the leads.

test "the sidebar counts the believers, and says when it's too late" {
  expect screen_after("").contains("6 of 16 believe it")
  var keys = ""
  while not screen_after(keys).contains(" short)") {
    screen = screen_after(keys)
    expect screen.contains("There's no longer enough") == screen.contains("(none to spare)")
    keys.add("z")
  }

  expect screen_after(keys).contains("There's no longer enough")
}

// The sidebar's rows below the count of believers, without the empty ones.
fn listed_leads(screen: Str) -> List<Text> {
  sidebar_rows(screen)[8..].filter(row => not row.is_blank())
}

test "the sidebar has room for a fifth lead" {
  rows = listed_leads(screen_after(keys_of("avvv<vav>>ta^^^^>>ta^ta"), town_number: 78))
  expect rows.size == 5 and rows[4] == "? Percy wants the ledger"
  for at, name in ["Ada", "Cora", "Jonah", "Olive"] { expect rows[at].starts_with("? {name}") }
}

test "whoever has owned up is the first lead in the sidebar" {
  moves = "a<<<<^^a^tavvvvva>>^^>>>vtta>>a^>>^^^^>>tta<vvvvvvvv>vva..^^^^^^<^^^^<<<<<<<<<<<tta"
    + ".......vvvvvvvv>tavtav>>>>>a"
  rows = listed_leads(screen_after(keys_of(moves), town_number: 33))
  expect rows.first() == "? Olive began it: ledger!" and rows.size == 5
  for at, name in ["Edgar", "Gus", "Jonah", "Mabel"] { expect rows[at + 1].starts_with("? {name}") }
}

test "at any size, each lead is listed or counted, and whoever has owned up comes first" {
  set_time_limit(120s)
  size = each((80, 24), (200, 60))
  var seen = Set<(Int, Bool)>()
  for number in 1..=60 {
    var game = Game.new(number)
    while game.town.bags_to_spare() > 0 and not game.is_over() {
      known = game.journal.size
      leads = game.leads()
      if not leads.is_empty() {
        owned_up = leads.filter(person => game.note(person).answer == :confesses)
        expected =
          owned_up + Person.all.filter(person => leads.has(person) and not owned_up.has(person))
        var app = App.showing(game)
        rows = listed_leads(press(edit app, "", size))
        listed = if leads.size <= 7 { leads.size } else { 6 }
        expect rows.size == min(leads.size, 7)
        for at in 0..listed { expect rows[at].starts_with("? {expected[at].title}") }
        if leads.size > 7 { expect rows[6] == "and {leads.size - 6} more" }
        seen.add((leads.size, not owned_up.is_empty()))
      }

      while game.journal.size == known { players.take_inquisitive_turn(edit game) }
    }
  }

  for count in 4..=8 { expect seen.has((count, true)) and seen.has((count, false)) }
  expect seen.has((9, true))
}
