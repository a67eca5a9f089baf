import ./players { Strategy }

test "Tab goes around everyone within reach, and the conversation stays with the one chosen" {
  var app = App.new(1)
  while app.game.nearby().size < 2 and not app.game.is_over() { app.perform(:wait) }
  var visited = Set<Person?>()
  for _ in app.game.nearby() {
    app.choose_next_partner()
    visited.add(app.partner())
  }

  expect visited.size >= 2 and visited.size == app.game.nearby().size
  app.choose_next_partner()
  chosen = app.partner() else panic("somebody is near")
  app.perform(:ask)
  expect app.game.note(chosen).answer is not none and app.partner() == chosen
}

test "a long wait is an hour, until nobody believes, and then it runs to Friday" {
  var app = App.new(3)
  app.perform(:wait_long)
  expect app.game.town.now == 12
  while not app.game.is_quiet() and not app.game.is_over() {
    players.take_turn(edit app.game, :trace_and_soothe)
  }

  expect calendar.day(app.game.town.now) < 3
  app.perform(:wait_long)
  expect app.game.town.ending() == :delivered
}

// A turn by one of the simple players gets further into a game than random commands would.
type Move = command(Command) | turns(Strategy, u8) | next_partner

fn App.make(edit self, move: Move) {
  match move {
    :command(command) => @perform(command)
    :turns(strategy, count) => for _ in 0..count % 32 { players.take_turn(edit @game, strategy) }
    :next_partner => @choose_next_partner()
  }
}

test "the rules hold however she plays" (number: Int, week: Week, moves: List<Move>) {
  set_time_limit(120s)
  var app = App.new(number, week)
  bags = 76 + 68 * (week.number - 1)
  for move in moves {
    before = copy app.game
    app.make(move)
    town = app.game.town
    expect app.game.at.is_open() and town.now >= before.town.now
    expect not before.is_over() or app.game.journal == before.journal
    expect town.sugar.shelves <= before.town.sugar.shelves
    expect town.sugar.shelves
        + Person.all.sum(person => town.sugar.pantry(person))
        + town.sugar.used
      == bags
    expect town.sugar.used == bags - (week.left + 68) + 16 * calendar.day(town.now)
    expect town.bags_to_spare() <= before.town.bags_to_spare()

    teller = town.rumor.original_teller
    expect town.rumor.believes(teller) != town.rumor.is_retracted()
    expect not town.rumor.is_retracted() or app.game.note(teller).answer == :confesses
    for person in Person.all {
      first = town.rumor.first_hearing(person)
      expect first is not none or town.sugar.pantry(person) <= 1
      if app.game.note(person).answer is some(:names(source)) { expect first?.source == source }
    }
  }
}
