import random
import ./players

// Puts her beside someone at once, wherever they are.
fn Game.meet(edit self, person: Person) { @at = @town.position(person) }

// In play these signs mostly come too late to be retold. Here one frightens somebody on Monday
// morning, everyone else who can be is calmed, and the town is left to itself.
pub fn week_after_fright(number: Int, sign: Sign) -> Game {
  var game = Game.new(number)
  for person in Person.all.filter(person => game.can_be_calmed(person)) { game.town.calm(person) }
  witness = Person.all.first_where(person => game.town.rumor.belief(person) == :unaware)
  game.town.frighten(witness else panic("only six have heard it"), sign)
  while not game.is_over() { game.wait(1) }
  game
}

// Everyone calms down on Monday morning, so the week is won with four bags more than were left.
pub fn calm_week(number: Int, week: Week) -> Game {
  var game = Game.new(number, week)
  for person in Person.all { game.town.calm(person) }
  game.wait_for_friday()
  game
}

// She is at the shop as this day begins in town 1, which `town.calm_morning` has staged.
pub fn calm_morning(day: Int, spare: Int, shoppers: Int, at_counter: Int = 0) -> Game {
  Game { number: 1, town: town.calm_morning(day, spare, shoppers, at_counter) }
}

// The original teller has taken it back, and is within her reach as the week ends.
pub fn week_ended_beside_teller() -> Game {
  var game = Game.new(1)
  game.town.retract()
  while not game.is_over() { game.wait(1) }
  game.meet(game.town.rumor.original_teller)
  game
}

// Asks, and shows the ledger or the sack if that's what it takes.
fn Game.answer_of(edit self, person: Person) -> Answer? {
  @meet(person)
  @ask(person)
  if @is_waiting_for_proof(person) {
    @meet(person)  // Night may have fallen, and parted them.
    if @note(person).answer == :wants_sack { @show_sack(person) } else { @show_ledger(person) }
    @meet(person)
    @ask(person)
  }

  @note(person).answer
}

test "a step takes five minutes, and a wall takes none" {
  var game = Game.new(1)
  game.walk(:north)
  expect game.town.now == 0 and game.at == streets.shop_door
  game.walk(:south)
  expect game.town.now == 1 and game.at == streets.shop_door.toward(:south)
}

test "a wait ends at nightfall, and she starts the next day at the shop" {
  var game = Game.new(1)
  game.walk(:south)
  game.wait(500)
  expect game.town.now == 120 and game.at == streets.shop_door
  expect game.journal.last() == :day_began(1)
}

test "she can't ask someone who is out of reach" {
  var game = Game.new(1)
  game.ask(:ada)
  expect not game.nearby().has(:ada) and game.note(:ada).answer is none and game.town.now == 0
}

test "the trail leads from the first customer to the original teller, who retracts" (
  number: Int,
  week: Week,
) {
  var game = Game.new(number, week), witness = game.nearby()[0]
  for _ in 0..[5, 7, 8, 9][week.number - 1] {
    some(:names(:told_by(teller))) = game.answer_of(witness) else panic("the trail went cold")
    expect game.leads() == [teller] and game.named_by(teller) == witness
    witness = teller
  }

  expect game.answer_of(witness) == :confesses and witness == game.town.rumor.original_teller
  expect game.leads() == [witness] and not game.town.rumor.is_retracted()
  expect game.reaction_of(witness) == :retracts
  expect game.leads().is_empty() and game.town.rumor.is_retracted()
}

// Goes from this person to whoever they name, and so on, and returns the last answer. Each answer
// is checked against the record. It's none if the game ends on the way.
fn Game.follow_trail(edit self, start: Person) -> Answer? {
  var witness = start
  for _ in 0..population {
    answer = @answer_of(witness)
    if @is_over() { return none }

    first = @town.rumor.hearings.first_where(hearing => hearing.who == witness)
      else panic("{witness} never believed it")
    if first.source == :misreading { return answer }
    expect answer == :names(first.source)
    witness = first.source.person() else return answer
  }

  panic("the trail from {start} goes round in a circle")
}

test "at any time, the trail from anyone leads to the original teller, or to the shop" {
  set_time_limit(120s)
  var confessions = 0, signs = 0
  for number in 1..=8 {
    var game = Game.new(number), rng = random.new(number)
    while not game.is_over() {
      for start in Person.all {
        rumor = game.town.rumor
        if start == rumor.original_teller or rumor.first_hearing(start) is none { continue }

        var tried = copy game
        tried.town.return_sack()
        answer = tried.follow_trail(start) else continue
        expect answer is :confesses | :names(:sign(_))
        if answer == :confesses { confessions += 1 } else { signs += 1 }
      }

      for _ in 0..40 { players.take_careless_turn(edit game, edit rng) }
    }
  }

  expect confessions > 100 and signs > 10
}

test "the original teller doesn't own up until somebody names them" {
  var game = Game.new(1)
  teller = game.town.rumor.original_teller
  expect game.answer_of(teller) == :evades and game.leads() == [teller]
  expect game.reaction_of(teller) != :retracts
}

test "her question gives the rumor to a nervous person, and to nobody else" {
  person = each(Person.all)
  var game = Game.new(1)
  if game.town.rumor.believes(person) { return }
  expect game.answer_of(person) == :knows_nothing
  source = game.town.rumor.first_hearing(person)?.source
  expect (source == :sign(:your_question)) == (person.nature == :nervous)
}

fn Game.reaction_of(edit self, person: Person) -> Reaction {
  @meet(person)
  reaction = @reaction_to_ledger(person)
  @show_ledger(person)
  reaction
}

test "someone discreet names nobody until they've seen the ledger" {
  var game = Game.new(1)
  game.meet(:edgar)
  game.ask(:edgar)
  expect game.note(:edgar).answer == :wants_ledger and game.leads() == [:edgar]
  game.show_ledger(:edgar)
  expect game.town.now == 4 and game.journal.last() == :will_talk(:edgar)
  game.ask(:edgar)
  expect game.note(:edgar).answer == :names(:told_by(:olive)) and game.leads() == [:olive]
}

test "the ledger calms a person once, and isn't wasted on them while they're calm" {
  var game = Game.new(1)
  expect game.reaction_of(:ada) == :untroubled
  game.town.frighten(:ada, :your_question)
  expect game.reaction_of(:ada) == :calmed and game.town.rumor.belief(:ada) == :reassured
  game.town.frighten(:ada, :your_question)
  expect game.reaction_of(:ada) == :not_again and game.town.rumor.believes(:ada)
}

test "the ledger doesn't calm the stubborn" {
  var game = Game.new(1)
  game.town.frighten(:gus, :your_question)
  expect game.reaction_of(:gus) == :unmoved and game.town.rumor.believes(:gus)
}

test "the ledger frightens once the shop really is short" {
  var game = Game.new(1)
  while game.town.bags_to_spare() > 0 { game.wait(1) }
  for _ in 0..2 { game.town.calm(:ada) }
  heard = game.town.rumor.hearings.size
  expect game.reaction_of(:ada) == :frightened and game.town.rumor.believes(:ada)
  expect game.town.rumor.hearings[heard].source == :sign(:short_ledger)
}

test "the original teller retracts while there's a bag to spare, and not once there's none" {
  var reactions = Set<(Int, Reaction)>()
  for number in 1..=24 {
    var game = Game.new(number)
    teller = game.town.rumor.original_teller
    while game.note(teller).answer != :confesses { players.take_turn(edit game, :trace) }
    game.town.return_sack()  // She can't open the ledger while she has it.
    while not game.is_over() {
      var tried = copy game
      reaction = tried.reaction_of(teller)
      expect tried.town.rumor.is_retracted() == (reaction == :retracts)
      reactions.add((game.town.bags_to_spare().clamp(-1, 2), reaction))
      game.wait(3)
    }
  }

  expect reactions
    == Set.of([(2, Reaction.retracts), (1, :retracts), (0, :frightened), (-1, :frightened)])
}

// Takes a step with the sack, from wherever this person is standing.
fn Game.parade_past(edit self, person: Person) {
  @meet(person)
  @walk(Direction.all.first_where(way => @at.toward(way).is_open()) else panic("no way out"))
}

// Fetches the sack, parades it past this person and puts it back.
fn Game.show_sack(edit self, person: Person) {
  while not @note(person).has_seen_sack and not @is_over() and @town.sugar.can_fill_sack() {
    @at = streets.shop_door
    if @has_sack() { @parade_past(person) } else { @shift_sack() }
  }

  @at = streets.shop_door
  if @has_sack() { @shift_sack() }
}

test "someone stubborn names nobody until they've seen the sack" {
  var game = Game.new(1)
  game.town.frighten(:gus, :your_question)
  game.meet(:gus)
  game.show_ledger(:gus)
  game.ask(:gus)
  expect game.note(:gus).answer == :wants_sack and game.leads() == [:gus]
  game.show_sack(:gus)
  expect game.journal.count(event => event == :will_talk(:gus)) == 1
  expect game.answer_of(:gus) is some(:names(_))
}

test "someone stubborn who is asked over the sack talks from then on, but isn't calmed by it" {
  var game = Game.new(1)
  game.ask(:mabel)
  game.shift_sack()
  expect not game.is_waiting_for_proof(:mabel)
  game.ask(:mabel)
  game.shift_sack()
  game.ask(:mabel)
  expect not game.has_sack()
    and game.journal.last() == :asked(:mabel, :worried, :names(:told_by(:edgar)))
}

test "someone stubborn talks without the sack once there's too little sugar to fill it" {
  var game = Game.new(1)
  game.town.frighten(:gus, :your_question)
  while game.town.sugar.shelves > 6 {
    game.meet(:gus)
    game.ask(:gus)
    expect game.note(:gus).answer == :wants_sack
  }

  expect not game.is_waiting_for_proof(:gus) and game.leads() == [:gus]
  game.meet(:gus)
  game.ask(:gus)
  expect game.note(:gus).answer == :names(:sign(:your_question))
}

test "neither the ledger nor the sack calms the original teller before they own up" {
  var game = Game.new(1)
  teller = game.town.rumor.original_teller
  expect game.reaction_of(teller) == :unmoved
  game.show_sack(teller)
  expect game.town.rumor.believes(teller) and not game.note(teller).was_calmed_by_sack
}

test "the sack is fetched and returned only at the shop, and halves her pace" {
  var game = Game.new(1)
  game.shift_sack()
  for _ in 0..2 { game.walk(:south) }
  game.shift_sack()
  expect game.has_sack() and game.town.now == 5 and game.journal.last() == :refused(:not_at_shop)
  game.walk(:north)
  game.shift_sack()
  expect not game.has_sack()
}

test "the sack calms even the stubborn, once, and only those who see it" {
  var game = Game.new(1)
  game.shift_sack()
  game.town.frighten(:gus, :your_question)
  game.parade_past(:gus)
  expect game.town.rumor.belief(:gus) == :reassured and game.town.rumor.believes(:olive)
  game.town.frighten(:gus, :your_question)
  game.parade_past(:gus)
  expect game.town.rumor.believes(:gus)
}

test "the sack impresses nobody at the shop, and keeps the ledger shut" {
  var game = Game.new(1)
  game.shift_sack()
  game.walk(:south)
  game.meet(:mabel)
  game.show_ledger(:mabel)
  expect game.town.rumor.believes(:mabel) and game.journal.last() == :refused(:hands_full)
}

test "the sack goes back overnight, and can't be used to hide the last bags" {
  var game = Game.new(1)
  game.shift_sack()
  game.wait(calendar.ticks_per_day)
  expect not game.has_sack()
  while not game.is_over() {
    if not game.has_sack() { game.shift_sack() }
    game.wait(1)
  }

  expect game.town.ending() == :sold_out and game.town.sugar.shelves == 0
}

test "her question or her ledger is blamed only for the one that she was talking to" {
  var questions = 0, ledgers = 0
  for number in 1..=30 {
    var game = Game.new(number), rng = random.new(number)
    while not game.is_over() {
      before = copy game
      players.take_careless_turn(edit game, edit rng)
      news = game.journal[before.journal.size..]
      for hearing in game.town.rumor.hearings[before.town.rumor.hearings.size..] {
        if hearing.source is not :sign(:your_question | :short_ledger) { continue }
        expect hearing.at == before.town.now
        expect before.town.position(hearing.who).distance(before.at) <= 2
        if hearing.source == :sign(:your_question) {
          expect news.has(:question_frightened(hearing.who))
          questions += 1
        } else {
          expect news.has(:showed_ledger(hearing.who, :worried, :frightened))
          ledgers += 1
        }
      }
    }
  }

  expect questions > 0 and ledgers > 0
}

test "what people say is what goes in her notebook, and a name once given is never withheld" {
  var sources = List<Source>()
  for number in 1..=30 {
    var game = Game.new(number), rng = random.new(number)
    while not game.is_over() {
      before = copy game
      players.take_careless_turn(edit game, edit rng)
      for event in game.journal[before.journal.size..] {
        :asked(person, _, answer) = event else continue
        expect game.note(person).answer == answer
        if before.note(person).answer is some(:names(source)) { expect answer == :names(source) }
        if answer is :names(source) { sources.push(source) }
      }
    }
  }

  expect sources.any(source => source is :basket_of(_))
    and sources.any(source => source is :sign(_))
}

test "she overhears the rumor being told close by, once for each chat" {
  var game = Game.new(1), count = 0
  while not game.is_over() {
    known = game.journal.size
    game.meet(:jonah)
    game.wait(1)
    for event in game.journal[known..] {
      :overheard(chat) = event else continue
      expect chat.topic == :rumor and game.town.position(chat.speaker).distance(game.at) <= 3
      expect game.journal.count(other => other == event) == 1
      count += 1
    }
  }

  expect count > 0
}

test "a calm town lasts until Friday however long she keeps the sack, and she's told if it goes" {
  var sent_for = 0, kept = 0
  for number in 1..=30 {
    var game = players.play_until_calm(number)
    (heard, spare) = (game.town.rumor.hearings.size, game.town.bags_to_spare())
    if spare <= 0 { continue }
    can_fill_it = game.town.sugar.shelves > 6
    while not game.is_over() {
      if not game.has_sack() { game.shift_sack() }
      game.wait(1)
    }

    expect game.town.rumor.hearings.size == heard
    expect game.town.ending() == :delivered and game.town.sugar.shelves == spare
    times = game.journal.count(event => event == :sack_sent_for)
    expect times == if spare <= 6 and can_fill_it { 1 } else { 0 }
    if times > 0 { sent_for += 1 } else if can_fill_it { kept += 1 }
  }

  expect sent_for > 0 and kept > 0
}

test "the sack is sent for in time, even for a shopper who takes fright at the counter" {
  var rescues = 0
  for number in 1..=60 {
    // Without the retraction, those that she has soothed can take fright again.
    var game = Game.new(number)
    while not game.is_over() and game.town.sugar.shelves > 16 {
      players.take_turn(edit game, :soothe)
    }

    game.at = streets.shop_door
    while not game.is_over() {
      if not game.has_sack() { game.shift_sack() }
      before = copy game
      game.wait(1)
      expect (game.town.ending() == :sold_out) == (game.town.sugar.shelves == 0)
      for hearing in game.town.rumor.hearings[before.town.rumor.hearings.size..] {
        if hearing.source != :sign(:thin_shelves) or not before.has_sack() { continue }
        if before.town.sugar.on_show() > 2 { continue }
        expect game.journal[before.journal.size..].has(:sack_sent_for) and not game.is_over()
        rescues += 1
      }
    }
  }

  expect rescues > 0
}

test "she can stop and resume the week that she's on or has reached, unless the month is won" {
  expect Game.new(9).week_to_resume() is none and players.play(9, :idle).week_to_resume() is none
  third = Week { number: 3, left: 5 }
  expect Game.new(9, third).week_to_resume() == third
  expect players.play(9, :idle, week: third).week_to_resume() == third
  expect calm_week(9, third).week_to_resume() == Week { number: 4, left: 9 }
  expect calm_week(9, Week { number: 4, left: 9 }).week_to_resume() is none
}

test "asking again chooses afresh, and with nobody to tell drops the old message" {
  var game = Game.new(1, Week { number: 2, left: 8 })
  game.town.retract()
  teller = game.town.rumor.original_teller
  friends = game.town.rumor.friendships.friends_of(teller)
  for friend in friends { game.town.frighten(friend, :your_question) }
  for _ in friends {
    game.meet(teller)
    game.pass_it_on(teller)
    some(:sent_message(_, friend)) = game.journal.last() else panic("somebody still believes it")
    expect friends.has(friend) and game.town.rumor.believes(friend)
    expect game.town.errands.walker(teller).message_for == friend
    for _ in 0..2 { game.town.calm(friend) }
  }

  game.meet(teller)
  game.pass_it_on(teller)
  expect game.journal.last() == :nobody_to_tell(teller) and game.town.now == friends.size
  expect game.town.errands.walker(teller).message_for is none
    and game.town.rumor.believer_count() > 0
}

test "nobody is sent from out of reach" {
  var game = Game.new(1)
  game.town.retract()
  game.pass_it_on(game.town.rumor.original_teller)
  expect game.journal == [:week_began] and game.town.now == 0
}
