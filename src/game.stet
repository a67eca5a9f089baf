// One week of the game, as the grocer's assistant lives it. This file has its state and the rules
// that hold whatever she does, and the parts have what she can do. None of them knows about the
// screen.
part game/conversation, game/holdouts, game/notebook, game/progress, game/waiting, game/walking

import ./calendar
import ./month { Verdict, Week }
import ./people { Person, population }
import ./rumor { Belief, Hearing, Sign, Source }
import ./stories { Story }
import ./streets { Cell, Direction, Place, talking_distance }
import ./town { Chat, Ending, Town }

// Something that she did or noticed, which the script puts into words.
pub type Event =
  | week_began
  | day_began(Int)
  | week_ended(Ending)
  | asked(Person, Belief, Answer)
  | question_frightened(Person)
  | showed_ledger(Person, Belief, Reaction)  // with what they believe afterward
  | will_talk(Person)
  | sent_message(messenger: Person, friend: Person)
  | nothing_to_pass_on(Person)
  | nobody_to_tell(Person)
  | overheard(Chat)
  | took_sack
  | returned_sack
  | sack_sent_for
  | saw_sack(Person, Belief)  // with what they believe afterward
  | refused(Refusal)

pub type Refusal = hands_full | not_at_shop | too_little_sugar

pub type Game {
  pub readonly number: Int,  // the town's
  pub readonly town: Town,
  pub readonly at: Cell = streets.shop_door,
  pub readonly journal: List<Event> = [:week_began],
  notes: [Note; population] = [Note {}; population],
}
  claim @town.is_on_schedule()
  // What her notebook says is true, and stays true.
  claim every person: Person {
    match @notes[Int(person)].answer {
      some(:names(source)) => @town.rumor.first_hearing(person)?.source == source
      some(:evades | :confesses) => person == @town.rumor.original_teller
      some(:knows_nothing | :wants_ledger | :wants_sack) | none => true
    }
  }
  // An answer stays in her notebook until she asks again.
  claim every method except [ask] {
    every person: Person { @note(person).answer == (old self).note(person).answer }
  }
  // People have seen the ledger only if she has shown it, and nobody forgets the sack.
  claim every method except [show_ledger] {
    every person: Person {
      @note(person).has_seen_ledger == (old self).note(person).has_seen_ledger
    }
  }
  claim every method {
    every person: Person {
      if (old self).note(person).has_seen_sack { @note(person).has_seen_sack }
    }
  }
  // She never loses while the shop has a bag left, wherever it is, or while there's any to spare.
  claim if @town.ending() == :sold_out { @town.sugar.shelves == 0 and @town.bags_to_spare() <= 0 }
  // No week has more to spare than it opened with, so what it leaves is within the next one's
  // limit.
  claim @town.bags_to_spare() <= @week().left + 4
  // It stays the same week of the same town.
  claim every method { @number == old @number and @week() == (old self).week() }
  // A game that's won or lost stays so.
  claim every method except [parade_sack, overhear, talk_with] {
    if (old self).is_over() { identical(self, old self) }
  }
  // Whatever she does, the figure that she's shown falls only while somebody believes the rumor.
  claim every method {
    @town.rumor.follows(old @town.rumor) and @town.keeps_spare_bags(old @town)
  }
  // Only her own question can start the rumor again in a calm town with sugar to spare.
  claim every method except [ask] { @town.stays_calm(old @town) }

pub fn Game.new(number: Int, week: Week = month.first_week) -> Game {
  Game { number, town: Town.new(number, week) }
}

pub fn Game.week(self) -> Week { @town.sugar.week }

pub fn Game.story(self) -> Story { stories.of_week(@number, @week().number) }

pub fn Game.is_over(self) -> Bool { @town.ending() is not none }

pub fn Game.has_sack(self) -> Bool { @town.sugar.is_sack_out }

// The original teller trusts their own eyes until they're confronted.
fn Game.can_be_calmed(self, person: Person) -> Bool {
  @town.rumor.believes(person) and person != @town.rumor.original_teller
}
