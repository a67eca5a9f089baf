// The three things that she can do with someone within reach: ask who told them, show them the
// ledger, and have them pass the retraction on.
part of game

// What someone says when she asks who told them.
pub type Answer = knows_nothing | names(Source) | wants_ledger | wants_sack | evades | confesses

// How someone takes the ledger.
pub type Reaction = retracts | calmed | frightened | untroubled | over_it | unmoved | not_again

// Going through the ledger takes a quarter of an hour.
const ledger_ticks = 3

// The people that she can talk to, nearest first.
pub fn Game.nearby(self) -> List<Person> {
  @town.people_near(@at, talking_distance).sorted_by(person => @town.position(person).distance(@at))
}

fn Game.can_talk_to(self, person: Person) -> Bool {
  claim result == @is_with(person)

  not @is_over() and @nearby().has(person)
}

fn Game.talk_with(edit self, person: Person, ticks: Int) {
  // They linger for a tick afterward, in case she has something to add.
  @town.hold(person, ticks + 1)
  @pass_time(ticks, is_listening: false)
}

// Asks who told this person that sugar is running out.
pub fn Game.ask(edit self, person: Person) {
  // Her question frightens only the one that she asks, and only if it's news to a nervous person.
  spec puts_idea_in_head = (old self).is_with(person)
    and person.nature == :nervous
    and (old @town).rumor.belief(person) == :unaware
  claim before Town.frighten(_, who, sign) {
    puts_idea_in_head and who == person and sign == :your_question
  }

  claim if puts_idea_in_head { @has_recorded(old self, person, :your_question) }
  claim puts_idea_in_head or @town.stays_calm(old @town)

  // Anyone within reach answers, and she writes down what they said.
  claim if (old self).is_with(person) { @note(person).answer == (old self).answer_from(person) }
  claim every other: Person { other == person or @note(other) == (old self).note(other) }

  if not @can_talk_to(person) { return }

  answer = @answer_from(person)
  @notes[Int(person)].answer = answer
  if @has_sack() { @notes[Int(person)].has_seen_sack = true }
  belief = @town.rumor.belief(person)
  @journal.push(:asked(person, belief, answer))
  if belief == :unaware and person.nature == :nervous {
    @town.frighten(person, :your_question)
    @journal.push(:question_frightened(person))
  }

  @talk_with(person, 1)
}

// People give their first source and not their latest, which could lead in a circle.
fn Game.answer_from(self, person: Person) -> Answer {
  // Nobody lies.
  claim if result is :names(source) { @town.rumor.first_hearing(person)?.source == source }
  claim if result is :confesses { person == @town.rumor.original_teller }
  claim if result is :knows_nothing { @town.rumor.first_hearing(person) is none }

  // Nobody sends her to fetch what she's carrying.
  claim if @has_sack() { result != :wants_sack }

  // Nobody can stall her for good. The discreet and the stubborn do until they're shown proof.
  spec has_source =
    person != @town.rumor.original_teller and @town.rumor.first_hearing(person) is not none
  claim (result == :wants_ledger)
    == (has_source and person.nature == :discreet and not @note(person).has_seen_ledger)
  claim (result == :wants_sack)
    == (has_source
      and person.nature == :stubborn
      and not (@note(person).has_seen_sack or @has_sack())
      and @town.sugar.can_fill_sack())
  claim if person == @town.rumor.original_teller { result is :evades | :confesses }
  claim if result is :confesses { @named_by(person) is not none }

  claim if result is :evades {
    person == @town.rumor.original_teller and @named_by(person) is none
  }

  if person == @town.rumor.original_teller {
    return if @named_by(person) is none { :evades } else { :confesses }
  }

  hearing = @town.rumor.first_hearing(person) else return :knows_nothing
  if person.nature == :discreet and @would_insist_on(person, :ledger) { return :wants_ledger }
  if person.nature == :stubborn and @would_insist_on(person, :sack) { return :wants_sack }
  :names(hearing.source)
}

pub fn Game.show_ledger(edit self, person: Person) {
  // The ledger frightens only the one that she shows it to, and only if the shop is really short.
  spec is_shown = (old self).is_with(person) and not (old self).has_sack()
  spec is_short = (old @town).bags_to_spare() < 1
  claim before Town.frighten(_, who, sign) {
    is_shown and is_short and who == person and sign == :short_ledger
  }

  claim if is_shown and is_short and (old @town).rumor.belief(person) is :unaware | :reassured {
    @has_recorded(old self, person, :short_ledger)
  }

  claim every other: Person {
    @note(other).has_seen_ledger
      == ((old self).note(other).has_seen_ledger or (is_shown and other == person))
  }

  // Only the original teller retracts, once they've owned up and seen that there's enough.
  spec is_convinced = is_shown and not is_short and (old self).note(person).answer == :confesses
  claim before Town.retract(_) { is_convinced and person == old @town.rumor.original_teller }
  claim if is_convinced { @town.rumor.is_retracted() }

  if not @can_talk_to(person) { return }
  if @has_sack() { return @journal.push(:refused(:hands_full)) }

  reaction = @reaction_to_ledger(person)
  match reaction {
    :retracts => @town.retract()
    :calmed => {
      @town.calm(person)
      @notes[Int(person)].was_calmed_by_ledger = true
    }
    :frightened => @town.frighten(person, :short_ledger)
    :untroubled | :over_it | :unmoved | :not_again => {}
  }

  @journal.push(:showed_ledger(person, @town.rumor.belief(person), reaction))
  if @note(person).is_owed(:ledger) { @journal.push(:will_talk(person)) }
  @notes[Int(person)].has_seen_ledger = true
  @talk_with(person, ledger_ticks)
}

// The ledger is honest, so once the shop really is short it's evidence for the rumor.
fn Game.reaction_to_ledger(self, person: Person) -> Reaction {
  spec can_be_moved = @town.rumor.belief(person) != :set_right
  spec is_short = @town.bags_to_spare() < 1
  claim (result == :frightened) == (can_be_moved and is_short)
  claim (result == :retracts)
    == (can_be_moved and not is_short and @note(person).answer == :confesses)

  // Nobody who has believed it this week makes out that they never did.
  claim if result == :untroubled { @town.rumor.first_hearing(person) is none }
  claim if result == :over_it {
    @town.rumor.first_hearing(person) is not none and not @town.rumor.believes(person)
  }

  at_ease: Reaction = if @town.rumor.first_hearing(person) is none { :untroubled } else { :over_it }
  if @town.rumor.belief(person) == :set_right { return at_ease }
  if @town.bags_to_spare() <= 0 { return :frightened }
  if @note(person).answer == :confesses { return :retracts }
  if not @town.rumor.believes(person) { return at_ease }
  if person.nature == :stubborn or not @can_be_calmed(person) { return :unmoved }
  if @note(person).was_calmed_by_ledger { :not_again } else { :calmed }
}

// Asks this person to go and tell the retraction to a friend who still believes the rumor.
pub fn Game.pass_it_on(edit self, person: Person) {
  // Only someone within reach who is set right is sent, and only sending them takes any time.
  spec can_be_sent = (old self).is_with(person) and (old @town).rumor.belief(person) == :set_right
  claim before Town.send_message(_, messenger) { can_be_sent and messenger == person }
  claim if can_be_sent { Town.send_message(messenger: person) called }
  claim if can_be_sent and not (old @town).is_next_to_tell(person, none) {
    @town.now == old @town.now + 1
  } else {
    @town.now == old @town.now and @town.rumor == old @town.rumor
  }

  if not @can_talk_to(person) { return }
  if @town.rumor.belief(person) != :set_right { return @journal.push(:nothing_to_pass_on(person)) }

  friend = @town.send_message(person) else return @journal.push(:nobody_to_tell(person))
  @journal.push(:sent_message(person, friend))
  @talk_with(person, 1)
}

spec fn Game.is_with(self, person: Person) -> Bool {
  not @is_over() and streets.are_within(2, @at, @town.position(person))
}

// Whether the next person to believe it, after that earlier moment, was this one, by this sign.
spec fn Game.has_recorded(self, earlier: Game, who: Person, sign: Sign) -> Bool {
  @town.rumor.hearings.get(earlier.town.rumor.hearings.size)
    == Hearing { who, source: :sign(sign), at: earlier.town.now }
}
