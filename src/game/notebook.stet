// Her notebook: what each person has told her or been shown, and the leads that it gives her.
part of game

// What her notebook says about one person.
pub data Note {
  answer: Answer? = none,
  has_seen_ledger: Bool = false,
  has_seen_sack: Bool = false,
  was_calmed_by_ledger: Bool = false,
  was_calmed_by_sack: Bool = false,
}

pub fn Game.note(self, person: Person) -> Note { @notes[Int(person)] }

// Someone who has given this person as their source.
pub fn Game.named_by(self, person: Person) -> Person? {
  claim (result is none) == every witness: Person {
    @note(witness).answer != :names(:told_by(person))
      and @note(witness).answer != :names(:basket_of(person))
  }

  Person.all.first_where(witness => {
    @note(witness).answer is some(:names(source)) and source.person() == person
  })
}

// The people who have been named, or were evasive, and still owe her an answer or a retraction.
pub fn Game.leads(self) -> List<Person> {
  if @town.rumor.is_retracted() { return [] }
  Person.all.filter(person => match @note(person).answer {
    some(:names(_)) => false
    some(:wants_ledger | :wants_sack | :evades | :confesses) => true
    some(:knows_nothing) | none => @named_by(person) is not none
  })
}
