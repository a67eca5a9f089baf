// The discreet won't name their source before they've seen the ledger, nor the stubborn before the
// sack. Having been shown it and being willing to talk are two questions, which differ only over
// the sack: it isn't insisted on while she's carrying it, or if it can't be filled.
part of game

type Evidence = ledger | sack

// Whether this person would refuse to answer now, if this is the evidence that they go by.
fn Game.would_insist_on(self, person: Person, evidence: Evidence) -> Bool {
  if @note(person).has_seen(evidence) { return false }
  match evidence {
    :ledger => true
    // Nobody holds out for a sack that she can't fill, or the trail would end with them.
    :sack => not @has_sack() and @town.sugar.can_fill_sack()
  }
}

// Whether this person has asked to be shown something, and would still refuse if she asked again.
pub fn Game.is_holding_out(self, person: Person) -> Bool {
  @note(person).asked_for() is some(evidence) and @would_insist_on(person, evidence)
}

// Whether they have asked for this and not yet seen it, so that she should hear of it when they do.
// That holds even if they would talk already, as the stubborn would once she has picked up the
// sack.
fn Note.is_owed(self, evidence: Evidence) -> Bool {
  @asked_for() == evidence and not @has_seen(evidence)
}

fn Note.asked_for(self) -> Evidence? {
  match @answer {
    some(:wants_ledger) => :ledger
    some(:wants_sack) => :sack
    some(:knows_nothing | :names(_) | :evades | :confesses) | none => none
  }
}

fn Note.has_seen(self, evidence: Evidence) -> Bool {
  match evidence {
    :ledger => @has_seen_ledger
    :sack => @has_seen_sack
  }
}
