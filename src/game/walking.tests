import ../players

test "a step takes five minutes, and a wall takes none" {
  var game = Game.new(1)
  game.walk(:north)
  expect game.town.now == 0 and game.at == streets.shop_door
  game.walk(:south)
  expect game.town.now == 1 and game.at == streets.shop_door.toward(:south)
}

test "the sack is fetched and returned only at the shop, and halves her pace" {
  var game = Game.new(1)
  game.shift_sack()
  for _ in 0..2 { game.walk(:south) }
  game.shift_sack()
  expect game.has_sack() and game.town.now == 5 and game.journal.last() == :refused(:not_at_shop)
  game.walk(:north)
  game.shift_sack()
  expect not game.has_sack()
}

test "the sack calms even the stubborn, once, and only those who see it" {
  var game = Game.new(1)
  game.shift_sack()
  game.town.frighten(:gus, :your_question)
  game.parade_past(:gus)
  expect game.town.rumor.belief(:gus) == :reassured and game.town.rumor.believes(:olive)
  game.town.frighten(:gus, :your_question)
  game.parade_past(:gus)
  expect game.town.rumor.believes(:gus)
}

test "the sack impresses nobody at the shop, and keeps the ledger shut" {
  var game = Game.new(1)
  game.shift_sack()
  game.walk(:south)
  game.meet(:mabel)
  game.show_ledger(:mabel)
  expect game.town.rumor.believes(:mabel) and game.journal.last() == :refused(:hands_full)
}

test "the sack goes back overnight, and can't be used to hide the last bags" {
  var game = Game.new(1)
  game.shift_sack()
  game.wait(calendar.ticks_per_day)
  expect not game.has_sack()
  while not game.is_over() {
    if not game.has_sack() { game.shift_sack() }
    game.wait(1)
  }

  expect game.town.ending() == :sold_out and game.town.sugar.shelves == 0
}

test "a calm town lasts until Friday however long she keeps the sack, and she's told if it goes" {
  var sent_for = 0, kept = 0
  for number in 1..=30 {
    var game = players.play_until_calm(number)
    (heard, spare) = (game.town.rumor.hearings.size, game.town.bags_to_spare())
    if spare <= 0 { continue }
    can_fill_it = game.town.sugar.shelves > 6
    while not game.is_over() {
      if not game.has_sack() { game.shift_sack() }
      game.wait(1)
    }

    expect game.town.rumor.hearings.size == heard
    expect game.town.ending() == :delivered and game.town.sugar.shelves == spare
    times = game.journal.count(event => event == :sack_sent_for)
    expect times == if spare <= 6 and can_fill_it { 1 } else { 0 }
    if times > 0 { sent_for += 1 } else if can_fill_it { kept += 1 }
  }

  expect sent_for > 0 and kept > 0
}

test "the sack is sent for in time, even for a shopper who takes fright at the counter" {
  var rescues = 0
  for number in 1..=60 {
    // Without the retraction, those that she has soothed can take fright again.
    var game = Game.new(number)
    while not game.is_over() and game.town.sugar.shelves > 16 {
      players.take_turn(edit game, :soothe)
    }

    game.at = streets.shop_door
    while not game.is_over() {
      if not game.has_sack() { game.shift_sack() }
      before = copy game
      game.wait(1)
      expect (game.town.ending() == :sold_out) == (game.town.sugar.shelves == 0)
      for hearing in game.town.rumor.hearings[before.town.rumor.hearings.size..] {
        if hearing.source != :sign(:thin_shelves) or not before.has_sack() { continue }
        if before.town.sugar.on_show() > 2 { continue }
        expect game.journal[before.journal.size..].has(:sack_sent_for) and not game.is_over()
        rescues += 1
      }
    }
  }

  expect rescues > 0
}
