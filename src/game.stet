// The grocer's assistant, and what she can do. This module knows nothing about the screen.
import ./calendar
import ./month { Verdict, Week }
import ./people { Person, population }
import ./rumor { Belief, Hearing, Sign, Source }
import ./stories { Story }
import ./streets { Cell, Direction, Place, talking_distance }
import ./town { Chat, Ending, Town }

// What someone says when she asks who told them.
pub type Answer = knows_nothing | names(Source) | wants_ledger | wants_sack | evades | confesses

// How someone takes the ledger.
pub type Reaction = retracts | calmed | frightened | untroubled | over_it | unmoved | not_again

// Going through the ledger takes a quarter of an hour.
const ledger_ticks = 3

// The sack is heavy, but it can be seen from further off than she can talk.
const sack_step_ticks = 2
const sack_sight = 3

// How far off she can overhear a chat.
const earshot = 3

// Something that she did or noticed, which the script puts into words.
pub type Event =
  | week_began
  | day_began(Int)
  | week_ended(Ending)
  | asked(Person, Belief, Answer)
  | question_frightened(Person)
  | showed_ledger(Person, Belief, Reaction)  // with what they believe afterward
  | will_talk(Person)
  | sent_message(messenger: Person, friend: Person)
  | nothing_to_pass_on(Person)
  | nobody_to_tell(Person)
  | overheard(Chat)
  | took_sack
  | returned_sack
  | sack_sent_for
  | saw_sack(Person, Belief)  // with what they believe afterward
  | refused(Refusal)

pub type Refusal = hands_full | not_at_shop | too_little_sugar

// What her notebook says about one person.
pub data Note {
  answer: Answer? = none,
  has_seen_ledger: Bool = false,
  has_seen_sack: Bool = false,
  was_calmed_by_ledger: Bool = false,
  was_calmed_by_sack: Bool = false,
}

// One week of the month.
pub type Game {
  pub readonly number: Int,  // the town's
  pub readonly town: Town,
  pub readonly at: Cell = streets.shop_door,
  pub readonly journal: List<Event> = [:week_began],
  notes: [Note; population] = [Note {}; population],
}
  claim @town.is_on_schedule()
  // What her notebook says is true, and stays true.
  claim every person: Person {
    match @notes[Int(person)].answer {
      some(:names(source)) => @town.rumor.first_hearing(person)?.source == source
      some(:evades | :confesses) => person == @town.rumor.original_teller
      some(:knows_nothing | :wants_ledger | :wants_sack) | none => true
    }
  }
  // An answer stays in her notebook until she asks again.
  claim every method except [ask] {
    every person: Person { @note(person).answer == (old self).note(person).answer }
  }
  // People have seen the ledger only if she has shown it, and nobody forgets the sack.
  claim every method except [show_ledger] {
    every person: Person {
      @note(person).has_seen_ledger == (old self).note(person).has_seen_ledger
    }
  }
  claim every method {
    every person: Person {
      if (old self).note(person).has_seen_sack { @note(person).has_seen_sack }
    }
  }
  // She never loses while the shop has a bag left, wherever it is, or while there's any to spare.
  claim if @town.ending() == :sold_out { @town.sugar.shelves == 0 and @town.bags_to_spare() <= 0 }
  // No week has more to spare than it opened with, so what it leaves is within the next one's
  // limit.
  claim @town.bags_to_spare() <= @week().left + 4
  // It stays the same week of the same town.
  claim every method { @number == old @number and @week() == (old self).week() }
  // A game that's won or lost stays so.
  claim every method except [parade_sack, overhear, talk_with] {
    if (old self).is_over() { identical(self, old self) }
  }
  // Whatever she does, the figure that she's shown falls only while somebody believes the rumor.
  claim every method {
    @town.rumor.follows(old @town.rumor) and @town.keeps_spare_bags(old @town)
  }
  // Only her own question can start the rumor again in a calm town with sugar to spare.
  claim every method except [ask] { @town.stays_calm(old @town) }

pub fn Game.new(number: Int, week: Week = month.first_week) -> Game {
  Game { number, town: Town.new(number, week) }
}

pub fn Game.week(self) -> Week { @town.sugar.week }

pub fn Game.story(self) -> Story { stories.of_week(@number, @week().number) }

pub fn Game.is_over(self) -> Bool { @town.ending() is not none }

// The week that she can carry on to, if she has won one of the first three.
pub fn Game.next_week(self) -> Week? {
  claim (result is not none) == (@town.ending() == :delivered and @week().number < 4)
  claim if result is some(next) {
    next.number == @week().number + 1 and next.left == @town.sugar.shelves
  }

  if @town.ending() != :delivered or @week().number == month.weeks { return none }
  Week { number: @week().number + 1, left: @town.sugar.shelves }
}

// There's a verdict once she has won the last week, and with it the month.
pub fn Game.verdict(self) -> Verdict? {
  spec has_won = @town.ending() == :delivered and @week().number == 4
  spec left = @town.sugar.shelves
  claim (result == :kept_on) == (has_won and 1 <= left <= 8)
  claim (result == :raise) == (has_won and 9 <= left <= 16)
  claim (result == :partner) == (has_won and 17 <= left <= 24)
  claim (result is none) == not has_won

  if @town.ending() != :delivered or @week().number < month.weeks { return none }
  month.verdict(@town.sugar.shelves)
}

// The week to start from if she stops now. Week 1 needs no note, and nothing follows a won month.
pub fn Game.week_to_resume(self) -> Week? {
  claim result
    == if @town.ending() == :delivered {
      @next_week()
    } else if @week().number > 1 {
      @week()
    } else {
      none
    }

  if @verdict() is not none { return none }
  week = @next_week() else @week()
  if week == month.first_week { none } else { week }
}

// The weekend neither makes nor loses a bag: the pantries are used, and 68 are delivered.
pub proof fn weekend_keeps_accounts(game: Game, next: Week) {
  require game.next_week() == next

  spec friday = game.town.sugar
  spec monday = Game.new(game.number, next).town.sugar
  claim monday.shelves == friday.shelves + 68 and monday.in_pantries() == 0
  claim monday.used == friday.used + friday.in_pantries()
}

// Whether there's nothing left for her to do but wait.
pub fn Game.is_quiet(self) -> Bool { @town.is_calm() and not @is_over() and not @has_sack() }

pub fn Game.note(self, person: Person) -> Note { @notes[Int(person)] }

pub fn Game.has_sack(self) -> Bool { @town.sugar.is_sack_out }

// Whether this person has asked to be shown something, and is still holding out for it.
pub fn Game.is_waiting_for_proof(self, person: Person) -> Bool {
  note = @note(person)
  (note.answer == :wants_ledger and not note.has_seen_ledger)
    or (note.answer == :wants_sack and @could_fetch_sack_for(person))
}

// Nobody holds out for a sack that she can't fill, or the trail would end with them.
fn Game.could_fetch_sack_for(self, person: Person) -> Bool {
  not @note(person).has_seen_sack and not @has_sack() and @town.sugar.can_fill_sack()
}

// The people that she can talk to, nearest first.
pub fn Game.nearby(self) -> List<Person> {
  @town.people_near(@at, talking_distance).sorted_by(person => @town.position(person).distance(@at))
}

// Someone who has given this person as their source.
pub fn Game.named_by(self, person: Person) -> Person? {
  claim (result is none) == every witness: Person {
    @note(witness).answer != :names(:told_by(person))
      and @note(witness).answer != :names(:basket_of(person))
  }

  Person.all.first_where(witness => {
    @note(witness).answer is some(:names(source)) and source.person() == person
  })
}

// The people who have been named, or were evasive, and still owe her an answer or a retraction.
pub fn Game.leads(self) -> List<Person> {
  if @town.rumor.is_retracted() { return [] }
  Person.all.filter(person => match @note(person).answer {
    some(:names(_)) => false
    some(:wants_ledger | :wants_sack | :evades | :confesses) => true
    some(:knows_nothing) | none => @named_by(person) is not none
  })
}

// Walking into a wall takes no time.
pub fn Game.walk(edit self, direction: Direction) {
  next = @at.toward(direction)
  if @is_over() or not next.is_open() { return }
  @at = next
  if @has_sack() { @parade_sack() }
  @wait(if @has_sack() { sack_step_ticks } else { 1 })
}

// A sack at the grocer's own door is no news, and nobody is impressed by it twice.
fn Game.parade_sack(edit self) {
  claim every person: Person {
    @note(person).has_seen_sack
      == ((old self).note(person).has_seen_sack
        or (not (old self).is_at_shop() and streets.are_within(3, @at, @town.position(person))))
  }

  if @is_at_shop() { return }
  onlookers = @town.people_near(@at, sack_sight)
  for done, person in onlookers {
    invariant every other: Person {
      @note(other).has_seen_sack
        == ((old self).note(other).has_seen_sack or onlookers[..done].has(other))
    }

    if @note(person).answer == :wants_sack and not @note(person).has_seen_sack {
      @journal.push(:will_talk(person))
      @town.hold(person, sack_sight * sack_step_ticks)
    }

    @notes[Int(person)].has_seen_sack = true
    if @note(person).was_calmed_by_sack or not @can_be_calmed(person) { continue }
    @town.calm(person)
    @notes[Int(person)].was_calmed_by_sack = true
    @journal.push(:saw_sack(person, @town.rumor.belief(person)))
  }
}

// The original teller trusts their own eyes until they're confronted.
fn Game.can_be_calmed(self, person: Person) -> Bool {
  @town.rumor.believes(person) and person != @town.rumor.original_teller
}

pub fn Game.is_at_shop(self) -> Bool { Place.shop.spots().has(@at) }

// Picks the sack up at the shop, or puts it back there.
pub fn Game.shift_sack(edit self) {
  if @is_over() { return }
  if not @is_at_shop() { return @journal.push(:refused(:not_at_shop)) }
  if @has_sack() {
    @town.return_sack()
    @journal.push(:returned_sack)
  } else {
    if not @town.take_sack() { return @journal.push(:refused(:too_little_sugar)) }
    @journal.push(:took_sack)
  }

  @wait(1)
}

// Stops early if the day or the game ends.
pub fn Game.wait(edit self, ticks: Int) { @pass_time(ticks, is_listening: true) }

pub fn Game.wait_for_friday(edit self) {
  // If she's told that she can wait, she wins, with exactly the bags that she had to spare.
  claim if (old self).is_quiet() {
    @town.ending() == :delivered and @town.sugar.shelves == (old @town).bags_to_spare()
  }

  while @is_quiet() {
    invariant if (old self).is_quiet() { not @has_sack() }

    // The town stays as calm as it was, so only Friday can end the wait.
    invariant @town.rumor.follows(old @town.rumor) and @town.stays_calm(old @town)
    invariant @town.keeps_spare_bags(old @town)

    @wait(1)
  }
}

fn Game.pass_time(edit self, ticks: Int, is_listening: Bool) {
  claim if @has_sack() { (old self).has_sack() }
  claim if ticks == 1 and not (old self).is_over() { @town.now == old @town.now + 1 }

  if @is_over() { return }

  today = calendar.day(@town.now)
  for passed in 0..ticks {
    invariant @town.now == old @town.now + passed and not @is_over()

    had_sack = @has_sack()
    @town.tick()
    is_same_day = calendar.day(@town.now) == today
    if had_sack and not @has_sack() and is_same_day { @journal.push(:sack_sent_for) }
    if @town.ending() is some(ending) { return @journal.push(:week_ended(ending)) }
    if not is_same_day {
      @at = streets.shop_door
      return @journal.push(:day_began(today + 1))
    }

    if is_listening { @overhear() }
  }
}

fn Game.overhear(edit self) {
  for chat in @town.ongoing_chats() {
    is_near = @town.position(chat.speaker).distance(@at) <= earshot
    if is_near and chat.began == @town.now and chat.topic != :small_talk {
      @journal.push(:overheard(chat))
    }
  }
}

// Asks who told this person that sugar is running out.
pub fn Game.ask(edit self, person: Person) {
  // Her question frightens only the one that she asks, and only if it's news to a nervous person.
  spec puts_idea_in_head = (old self).is_with(person)
    and person.nature == :nervous
    and (old @town).rumor.belief(person) == :unaware
  claim before Town.frighten(_, who, sign) {
    puts_idea_in_head and who == person and sign == :your_question
  }

  claim if puts_idea_in_head { @has_recorded(old self, person, :your_question) }
  claim puts_idea_in_head or @town.stays_calm(old @town)

  // Anyone within reach answers, and she writes down what they said.
  claim if (old self).is_with(person) { @note(person).answer == (old self).answer_from(person) }
  claim every other: Person { other == person or @note(other) == (old self).note(other) }

  if not @can_talk_to(person) { return }

  answer = @answer_from(person)
  @notes[Int(person)].answer = answer
  if @has_sack() { @notes[Int(person)].has_seen_sack = true }
  belief = @town.rumor.belief(person)
  @journal.push(:asked(person, belief, answer))
  if belief == :unaware and person.nature == :nervous {
    @town.frighten(person, :your_question)
    @journal.push(:question_frightened(person))
  }

  @talk_with(person, 1)
}

pub fn Game.show_ledger(edit self, person: Person) {
  // The ledger frightens only the one that she shows it to, and only if the shop is really short.
  spec is_shown = (old self).is_with(person) and not (old self).has_sack()
  spec is_short = (old @town).bags_to_spare() < 1
  claim before Town.frighten(_, who, sign) {
    is_shown and is_short and who == person and sign == :short_ledger
  }

  claim if is_shown and is_short and (old @town).rumor.belief(person) is :unaware | :reassured {
    @has_recorded(old self, person, :short_ledger)
  }

  claim every other: Person {
    @note(other).has_seen_ledger
      == ((old self).note(other).has_seen_ledger or (is_shown and other == person))
  }

  // Only the original teller retracts, once they've owned up and seen that there's enough.
  spec is_convinced = is_shown and not is_short and (old self).note(person).answer == :confesses
  claim before Town.retract(_) { is_convinced and person == old @town.rumor.original_teller }
  claim if is_convinced { @town.rumor.is_retracted() }

  if not @can_talk_to(person) { return }
  if @has_sack() { return @journal.push(:refused(:hands_full)) }

  reaction = @reaction_to_ledger(person)
  match reaction {
    :retracts => @town.retract()
    :calmed => {
      @town.calm(person)
      @notes[Int(person)].was_calmed_by_ledger = true
    }
    :frightened => @town.frighten(person, :short_ledger)
    :untroubled | :over_it | :unmoved | :not_again => {}
  }

  @journal.push(:showed_ledger(person, @town.rumor.belief(person), reaction))
  if @note(person).answer == :wants_ledger and not @note(person).has_seen_ledger {
    @journal.push(:will_talk(person))
  }

  @notes[Int(person)].has_seen_ledger = true
  @talk_with(person, ledger_ticks)
}

// The ledger is honest, so once the shop really is short it's evidence for the rumor.
fn Game.reaction_to_ledger(self, person: Person) -> Reaction {
  spec can_be_moved = @town.rumor.belief(person) != :set_right
  spec is_short = @town.bags_to_spare() < 1
  claim (result == :frightened) == (can_be_moved and is_short)
  claim (result == :retracts)
    == (can_be_moved and not is_short and @note(person).answer == :confesses)

  // Nobody who has believed it this week makes out that they never did.
  claim if result == :untroubled { @town.rumor.first_hearing(person) is none }
  claim if result == :over_it {
    @town.rumor.first_hearing(person) is not none and not @town.rumor.believes(person)
  }

  at_ease: Reaction = if @town.rumor.first_hearing(person) is none { :untroubled } else { :over_it }
  if @town.rumor.belief(person) == :set_right { return at_ease }
  if @town.bags_to_spare() <= 0 { return :frightened }
  if @note(person).answer == :confesses { return :retracts }
  if not @town.rumor.believes(person) { return at_ease }
  if person.nature == :stubborn or not @can_be_calmed(person) { return :unmoved }
  if @note(person).was_calmed_by_ledger { :not_again } else { :calmed }
}

// Asks this person to go and tell the retraction to a friend who still believes the rumor.
pub fn Game.pass_it_on(edit self, person: Person) {
  // Only someone within reach who is set right is sent, and only sending them takes any time.
  spec can_be_sent = (old self).is_with(person) and (old @town).rumor.belief(person) == :set_right
  claim before Town.send_message(_, messenger) { can_be_sent and messenger == person }
  claim if can_be_sent { Town.send_message(messenger: person) called }
  claim if can_be_sent and not (old @town).is_next_to_tell(person, none) {
    @town.now == old @town.now + 1
  } else {
    @town.now == old @town.now and @town.rumor == old @town.rumor
  }

  if not @can_talk_to(person) { return }
  if @town.rumor.belief(person) != :set_right { return @journal.push(:nothing_to_pass_on(person)) }

  friend = @town.send_message(person) else return @journal.push(:nobody_to_tell(person))
  @journal.push(:sent_message(person, friend))
  @talk_with(person, 1)
}

spec fn Game.is_with(self, person: Person) -> Bool {
  not @is_over() and streets.are_within(2, @at, @town.position(person))
}

// Whether the next person to believe it, after that earlier moment, was this one, by this sign.
spec fn Game.has_recorded(self, earlier: Game, who: Person, sign: Sign) -> Bool {
  @town.rumor.hearings.get(earlier.town.rumor.hearings.size)
    == Hearing { who, source: :sign(sign), at: earlier.town.now }
}

fn Game.can_talk_to(self, person: Person) -> Bool {
  claim result == @is_with(person)

  not @is_over() and @nearby().has(person)
}

fn Game.talk_with(edit self, person: Person, ticks: Int) {
  // They linger for a tick afterward, in case she has something to add.
  @town.hold(person, ticks + 1)
  @pass_time(ticks, is_listening: false)
}

// People give their first source and not their latest, which could lead in a circle.
fn Game.answer_from(self, person: Person) -> Answer {
  // Nobody lies.
  claim if result is :names(source) { @town.rumor.first_hearing(person)?.source == source }
  claim if result is :confesses { person == @town.rumor.original_teller }
  claim if result is :knows_nothing { @town.rumor.first_hearing(person) is none }

  // Nobody sends her to fetch what she's carrying.
  claim if @has_sack() { result != :wants_sack }

  // Nobody can stall her for good. The discreet and the stubborn do until they're shown proof.
  spec has_source =
    person != @town.rumor.original_teller and @town.rumor.first_hearing(person) is not none
  claim (result == :wants_ledger)
    == (has_source and person.nature == :discreet and not @note(person).has_seen_ledger)
  claim (result == :wants_sack)
    == (has_source
      and person.nature == :stubborn
      and not (@note(person).has_seen_sack or @has_sack())
      and @town.sugar.can_fill_sack())
  claim if person == @town.rumor.original_teller { result is :evades | :confesses }
  claim if result is :confesses { @named_by(person) is not none }

  claim if result is :evades {
    person == @town.rumor.original_teller and @named_by(person) is none
  }

  if person == @town.rumor.original_teller {
    return if @named_by(person) is none { :evades } else { :confesses }
  }

  hearing = @town.rumor.first_hearing(person) else return :knows_nothing
  if person.nature == :discreet and not @note(person).has_seen_ledger { return :wants_ledger }
  if person.nature == :stubborn and @could_fetch_sack_for(person) { return :wants_sack }
  :names(hearing.source)
}
