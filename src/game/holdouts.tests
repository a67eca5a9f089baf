test "someone discreet names nobody until they've seen the ledger" {
  var game = Game.new(1)
  game.meet(:edgar)
  game.ask(:edgar)
  expect game.note(:edgar).answer == :wants_ledger and game.leads() == [:edgar]
  game.show_ledger(:edgar)
  expect game.town.now == 4 and game.journal.last() == :will_talk(:edgar)
  game.ask(:edgar)
  expect game.note(:edgar).answer == :names(:told_by(:olive)) and game.leads() == [:olive]
}

test "someone stubborn names nobody until they've seen the sack" {
  var game = Game.new(1)
  game.town.frighten(:gus, :your_question)
  game.meet(:gus)
  game.show_ledger(:gus)
  game.ask(:gus)
  expect game.note(:gus).answer == :wants_sack and game.leads() == [:gus]
  game.show_sack(:gus)
  expect game.journal.count(event => event == :will_talk(:gus)) == 1
  expect game.answer_of(:gus) is some(:names(_))
}

test "someone stubborn who is asked over the sack talks from then on, but isn't calmed by it" {
  var game = Game.new(1)
  game.ask(:mabel)
  game.shift_sack()
  expect not game.is_holding_out(:mabel)
  game.ask(:mabel)
  game.shift_sack()
  game.ask(:mabel)
  expect not game.has_sack()
    and game.journal.last() == :asked(:mabel, :worried, :names(:told_by(:edgar)))
}

test "someone stubborn talks without the sack once there's too little sugar to fill it" {
  var game = Game.new(1)
  game.town.frighten(:gus, :your_question)
  while game.town.sugar.shelves > 6 {
    game.meet(:gus)
    game.ask(:gus)
    expect game.note(:gus).answer == :wants_sack
  }

  expect not game.is_holding_out(:gus) and game.leads() == [:gus]
  game.meet(:gus)
  game.ask(:gus)
  expect game.note(:gus).answer == :names(:sign(:your_question))
}
