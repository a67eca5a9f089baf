import ./players

test "Tab goes around everyone within reach, and the conversation stays with the one chosen" {
  var app = App.new(1)
  while app.game.nearby().size < 2 and not app.game.is_over() { app.perform(:wait) }
  var visited = Set<Person?>()
  for _ in app.game.nearby() {
    app.choose_next_partner()
    visited.add(app.partner())
  }

  expect visited.size >= 2 and visited.size == app.game.nearby().size
  app.choose_next_partner()
  chosen = app.partner() else panic("somebody is near")
  app.perform(:ask)
  expect app.game.note(chosen).answer is not none and app.partner() == chosen
}

test "a long wait is an hour, until nobody believes, and then it runs to Friday" {
  var app = App.new(3)
  app.perform(:wait_long)
  expect app.game.town.now == 12
  while not app.game.is_quiet() and not app.game.is_over() {
    players.take_turn(edit app.game, :trace_and_soothe)
  }

  expect calendar.day(app.game.town.now) < 3
  app.perform(:wait_long)
  expect app.game.town.ending() == :delivered
}
