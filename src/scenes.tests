// Situations that the tests of the screen start from.
import random
import ./app { App }
import ./calendar
import ./game { Game, calm_week }
import ./month { Week, WeekNumber }
import ./people { Person }
import ./players
import ./screens { down, keys_of, press }
import ./streets

// These are staged, so they don't depend on how anybody plays.

// Wednesday 8:00, in a town that was calmed with only two bags to spare.
pub fn calm_wednesday() -> App {
  App.showing(game.calm_morning(day: 2, spare: 2, shoppers: 12))
}

// Thursday 8:00, in a calm town. Each of `shoppers` has one bag still to buy, and `at_counter` of
// them will be served in the next five minutes.
pub fn calm_thursday(spare: Int, shoppers: Int, at_counter: Int = 0) -> App {
  App.showing(game.calm_morning(day: 3, spare: spare, shoppers: shoppers, at_counter: at_counter))
}

// Town 9, at the end of this week.
pub fn ended_week(number: WeekNumber, is_won: Bool) -> App {
  week = Week { number, left: 8 }
  App.showing(if is_won { calm_week(9, week) } else { players.play(9, :idle, week: week) })
}

// These are played from recorded keys, and check that they still lead there.

pub const calming_town_20 = "asavvv^^^a<<<a>svvvvvv<<<<la>^^^>>>vvv>>>>>>>ala^^^^^<vv<<<<<a^^>al"

// The town has just been calmed, and Ned is still carrying two bags home.
pub fn calm_monday() -> App {
  var app = App.new(20)
  screen = press(edit app, keys_of(calming_town_20))
  expect screen.contains("Monday 14:55") and screen.contains("All is calm. Press z")
  expect app.game.town.basket(:ned) == 2
  app
}

pub fn won_week_1() -> App {
  var app = calm_monday()
  expect press(edit app, "z\r").contains("c carry on")
  app
}

// Plays these moves, which leave her with this person at this time.
pub fn app_after(moves: Str, number: Int, when: Str, partner: Person, week_number: Int = 1) -> App {
  var app = App.new(number, Week { number: week_number, left: 8 })
  expect press(edit app, keys_of(moves)).starts_with(when) and app.partner() == partner
  app
}

pub fn with_hetty() -> App {
  app_after("asa>>>>>^^avv<<svla^<<<<<<<avvvvvv>ata^^alvvl>>>", 50, "Monday 13:20", :hetty)
}

pub fn with_ada() -> App {
  moves = "asavvv<vv<^^^a^>>asla^>>>>>^^^^>>>>>>>vvvvv^<ala>^^^ala^<a<<<<<vvvv<<<s>>^^^^a"
    + "<<<<<<<<<<<<<^^^^<atalttlttlvvvvv<ttlv>vvv>>v>l^^^^^^>vvv>>vvlv>>^ttlv>ttl^^"
  app_after(moves, 49, "Tuesday 14:00", :ada, week_number: 2)
}

// These play on from a scene, or through many.

// Walks until this person is within reach, and turns to them.
pub fn walk_to(edit app: App, person: Person) {
  while not app.game.nearby().has(person) {
    route = streets.route(app.game.at, app.game.town.position(person))
    app.perform(:walk(route[0]))
  }

  while app.partner() != person { app.choose_next_partner() }
}

// Presses only Space, until that day begins or the week ends.
pub fn wait_until(edit app: App, day_name: Str) {
  while calendar.day_name_at(app.game.town.now) != day_name and not app.game.is_over() {
    app.perform(:wait)
  }
}

// The whole of the closing page, once she has waited out the week.
pub fn closing_page_of(take app: App) -> Text {
  wait_until(edit app, "Friday")
  press(edit app, "\r") + press(edit app, down.repeat(15)) + press(edit app, down.repeat(40))
}

// Plays 16 weeks carelessly, and calls `check` with the screen after every other turn.
pub fn through_16_weeks(check: fn(Str, App)) {
  for number in 1..=16 {
    var game = Game.new(number, Week { number: 1 + number % 4, left: 8 }), rng = random.new(number)
    while not game.is_over() {
      var app = App.showing(game)
      for _ in 0..rng.below(3) { app.choose_next_partner() }
      screen = press(edit app, "")
      check(screen, app)
      for _ in 0..2 { players.take_careless_turn(edit game, edit rng) }
    }
  }
}
