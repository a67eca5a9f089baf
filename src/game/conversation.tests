import random
import ../players

test "she can't ask someone who is out of reach" {
  var game = Game.new(1)
  game.ask(:ada)
  expect not game.nearby().has(:ada) and game.note(:ada).answer is none and game.town.now == 0
}

test "the trail leads from the first customer to the original teller, who retracts" (
  number: Int,
  week: Week,
) {
  var game = Game.new(number, week), witness = game.nearby()[0]
  for _ in 0..[5, 7, 8, 9][week.number - 1] {
    some(:names(:told_by(teller))) = game.answer_of(witness) else panic("the trail went cold")
    expect game.leads() == [teller] and game.named_by(teller) == witness
    witness = teller
  }

  expect game.answer_of(witness) == :confesses and witness == game.town.rumor.original_teller
  expect game.leads() == [witness] and not game.town.rumor.is_retracted()
  expect game.reaction_of(witness) == :retracts
  expect game.leads().is_empty() and game.town.rumor.is_retracted()
}

// Goes from this person to whoever they name, and so on, and returns the last answer. Each answer
// is checked against the record. It's none if the game ends on the way.
fn Game.follow_trail(edit self, start: Person) -> Answer? {
  var witness = start
  for _ in 0..population {
    answer = @answer_of(witness)
    if @is_over() { return none }

    first = @town.rumor.hearings.first_where(hearing => hearing.who == witness)
      else panic("{witness} never believed it")
    if first.source == :misreading { return answer }
    expect answer == :names(first.source)
    witness = first.source.person() else return answer
  }

  panic("the trail from {start} goes round in a circle")
}

test "at any time, the trail from anyone leads to the original teller, or to the shop" {
  set_time_limit(120s)
  var confessions = 0, signs = 0
  for number in 1..=8 {
    var game = Game.new(number), rng = random.new(number)
    while not game.is_over() {
      for start in Person.all {
        rumor = game.town.rumor
        if start == rumor.original_teller or rumor.first_hearing(start) is none { continue }

        var tried = copy game
        tried.town.return_sack()
        answer = tried.follow_trail(start) else continue
        expect answer is :confesses | :names(:sign(_))
        if answer == :confesses { confessions += 1 } else { signs += 1 }
      }

      for _ in 0..40 { players.take_careless_turn(edit game, edit rng) }
    }
  }

  expect confessions > 100 and signs > 10
}

test "the original teller doesn't own up until somebody names them" {
  var game = Game.new(1)
  teller = game.town.rumor.original_teller
  expect game.answer_of(teller) == :evades and game.leads() == [teller]
  expect game.reaction_of(teller) != :retracts
}

test "her question gives the rumor to a nervous person, and to nobody else" {
  person = each(Person.all)
  var game = Game.new(1)
  if game.town.rumor.believes(person) { return }
  expect game.answer_of(person) == :knows_nothing
  source = game.town.rumor.first_hearing(person)?.source
  expect (source == :sign(:your_question)) == (person.nature == :nervous)
}

test "what people say is what goes in her notebook, and a name once given is never withheld" {
  var sources = List<Source>()
  for number in 1..=30 {
    var game = Game.new(number), rng = random.new(number)
    while not game.is_over() {
      before = copy game
      players.take_careless_turn(edit game, edit rng)
      for event in game.journal[before.journal.size..] {
        :asked(person, _, answer) = event else continue
        expect game.note(person).answer == answer
        if before.note(person).answer is some(:names(source)) { expect answer == :names(source) }
        if answer is :names(source) { sources.push(source) }
      }
    }
  }

  expect sources.any(source => source is :basket_of(_))
    and sources.any(source => source is :sign(_))
}

test "the ledger calms a person once, and isn't wasted on them while they're calm" {
  var game = Game.new(1)
  expect game.reaction_of(:ada) == :untroubled
  game.town.frighten(:ada, :your_question)
  expect game.reaction_of(:ada) == :calmed and game.town.rumor.belief(:ada) == :reassured
  game.town.frighten(:ada, :your_question)
  expect game.reaction_of(:ada) == :not_again and game.town.rumor.believes(:ada)
}

test "the ledger doesn't calm the stubborn" {
  var game = Game.new(1)
  game.town.frighten(:gus, :your_question)
  expect game.reaction_of(:gus) == :unmoved and game.town.rumor.believes(:gus)
}

test "the ledger frightens once the shop really is short" {
  var game = Game.new(1)
  while game.town.bags_to_spare() > 0 { game.wait(1) }
  for _ in 0..2 { game.town.calm(:ada) }
  heard = game.town.rumor.hearings.size
  expect game.reaction_of(:ada) == :frightened and game.town.rumor.believes(:ada)
  expect game.town.rumor.hearings[heard].source == :sign(:short_ledger)
}

test "the original teller retracts while there's a bag to spare, and not once there's none" {
  var reactions = Set<(Int, Reaction)>()
  for number in 1..=24 {
    var game = Game.new(number)
    teller = game.town.rumor.original_teller
    while game.note(teller).answer != :confesses { players.take_turn(edit game, :trace) }
    game.town.return_sack()  // She can't open the ledger while she has it.
    while not game.is_over() {
      var tried = copy game
      reaction = tried.reaction_of(teller)
      expect tried.town.rumor.is_retracted() == (reaction == :retracts)
      reactions.add((game.town.bags_to_spare().clamp(-1, 2), reaction))
      game.wait(3)
    }
  }

  expect reactions
    == Set.of([(2, Reaction.retracts), (1, :retracts), (0, :frightened), (-1, :frightened)])
}

test "neither the ledger nor the sack calms the original teller before they own up" {
  var game = Game.new(1)
  teller = game.town.rumor.original_teller
  expect game.reaction_of(teller) == :unmoved
  game.show_sack(teller)
  expect game.town.rumor.believes(teller) and not game.note(teller).was_calmed_by_sack
}

test "her question or her ledger is blamed only for the one that she was talking to" {
  var questions = 0, ledgers = 0
  for number in 1..=30 {
    var game = Game.new(number), rng = random.new(number)
    while not game.is_over() {
      before = copy game
      players.take_careless_turn(edit game, edit rng)
      news = game.journal[before.journal.size..]
      for hearing in game.town.rumor.hearings[before.town.rumor.hearings.size..] {
        if hearing.source is not :sign(:your_question | :short_ledger) { continue }
        expect hearing.at == before.town.now
        expect before.town.position(hearing.who).distance(before.at) <= 2
        if hearing.source == :sign(:your_question) {
          expect news.has(:question_frightened(hearing.who))
          questions += 1
        } else {
          expect news.has(:showed_ledger(hearing.who, :worried, :frightened))
          ledgers += 1
        }
      }
    }
  }

  expect questions > 0 and ledgers > 0
}

test "asking again chooses afresh, and with nobody to tell drops the old message" {
  var game = Game.new(1, Week { number: 2, left: 8 })
  game.town.retract()
  teller = game.town.rumor.original_teller
  friends = game.town.rumor.friendships.friends_of(teller)
  for friend in friends { game.town.frighten(friend, :your_question) }
  for _ in friends {
    game.meet(teller)
    game.pass_it_on(teller)
    some(:sent_message(_, friend)) = game.journal.last() else panic("somebody still believes it")
    expect friends.has(friend) and game.town.rumor.believes(friend)
    expect game.town.errands.walker(teller).message_for == friend
    for _ in 0..2 { game.town.calm(friend) }
  }

  game.meet(teller)
  game.pass_it_on(teller)
  expect game.journal.last() == :nobody_to_tell(teller) and game.town.now == friends.size
  expect game.town.errands.walker(teller).message_for is none
    and game.town.rumor.believer_count() > 0
}

test "nobody is sent from out of reach" {
  var game = Game.new(1)
  game.town.retract()
  game.pass_it_on(game.town.rumor.original_teller)
  expect game.journal == [:week_began] and game.town.now == 0
}
