// Puts her beside someone at once, wherever they are.
fn Game.meet(edit self, person: Person) { @at = @town.position(person) }

fn Game.answer_of(edit self, person: Person) -> Answer? {
  @meet(person)
  @ask(person)
  @note(person).answer
}

test "a step takes five minutes, and a wall takes none" {
  var game = Game.new(1)
  game.walk(:north)
  expect game.town.now == 0 and game.at == streets.shop_door
  game.walk(:south)
  expect game.town.now == 1 and game.at == streets.shop_door.toward(:south)
}

test "a wait ends at nightfall, and she starts the next day at the shop" {
  var game = Game.new(1)
  game.walk(:south)
  game.wait(500)
  expect game.town.now == 120 and game.at == streets.shop_door
  expect game.journal.last() == :day_began(1)
}

test "she can't ask someone who is out of reach" {
  var game = Game.new(1)
  game.ask(:ada)
  expect not game.nearby().has(:ada) and game.note(:ada).answer is none and game.town.now == 0
}

test "the trail leads from the first customer to the original teller" (number: Int) {
  var game = Game.new(number), witness = game.nearby()[0]
  for _ in 0..4 {
    some(:names(:told_by(teller))) = game.answer_of(witness) else panic("the trail went cold")
    expect game.leads() == [teller] and game.named_by(teller) == witness
    witness = teller
  }

  expect game.answer_of(witness) == :confesses and witness == game.town.rumor.original_teller
  expect game.leads().is_empty()
}

test "the original teller doesn't own up until somebody names them" {
  var game = Game.new(1)
  teller = game.town.rumor.original_teller
  expect game.answer_of(teller) == :evades and game.leads() == [teller]
}

test "her question gives the rumor to a nervous person, and to nobody else" {
  person = each(Person.all)
  var game = Game.new(1)
  if game.town.rumor.believes(person) { return }
  expect game.answer_of(person) == :knows_nothing
  source = game.town.rumor.first_hearing(person)?.source
  expect (source == :sign(:your_question)) == (person.nature == :nervous)
}
