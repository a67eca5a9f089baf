test "a wait ends at nightfall, and she starts the next day at the shop" {
  var game = Game.new(1)
  game.walk(:south)
  game.wait(500)
  expect game.town.now == 120 and game.at == streets.shop_door
  expect game.journal.last() == :day_began(1)
}

test "she overhears the rumor being told close by, once for each chat" {
  var game = Game.new(1), count = 0
  while not game.is_over() {
    known = game.journal.size
    game.meet(:jonah)
    game.wait(1)
    for event in game.journal[known..] {
      :overheard(chat) = event else continue
      expect chat.topic == :rumor and game.town.position(chat.speaker).distance(game.at) <= 3
      expect game.journal.count(other => other == event) == 1
      count += 1
    }
  }

  expect count > 0
}
