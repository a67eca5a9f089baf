// Walking the streets, with the sack or without it.
part of game

// The sack is heavy, but it can be seen from further off than she can talk.
const sack_step_ticks = 2
const sack_sight = 3

// Walking into a wall takes no time.
pub fn Game.walk(edit self, direction: Direction) {
  next = @at.toward(direction)
  if @is_over() or not next.is_open() { return }
  @at = next
  if @has_sack() { @parade_sack() }
  @wait(if @has_sack() { sack_step_ticks } else { 1 })
}

pub fn Game.is_at_shop(self) -> Bool { Place.shop.spots().has(@at) }

// Picks the sack up at the shop, or puts it back there.
pub fn Game.shift_sack(edit self) {
  if @is_over() { return }
  if not @is_at_shop() { return @journal.push(:refused(:not_at_shop)) }
  if @has_sack() {
    @town.return_sack()
    @journal.push(:returned_sack)
  } else {
    if not @town.take_sack() { return @journal.push(:refused(:too_little_sugar)) }
    @journal.push(:took_sack)
  }

  @wait(1)
}

// A sack at the grocer's own door is no news, and nobody is impressed by it twice.
fn Game.parade_sack(edit self) {
  claim every person: Person {
    @note(person).has_seen_sack
      == ((old self).note(person).has_seen_sack
        or (not (old self).is_at_shop() and streets.are_within(3, @at, @town.position(person))))
  }

  if @is_at_shop() { return }
  onlookers = @town.people_near(@at, sack_sight)
  for done, person in onlookers {
    invariant every other: Person {
      @note(other).has_seen_sack
        == ((old self).note(other).has_seen_sack or onlookers[..done].has(other))
    }

    if @note(person).is_owed(:sack) {
      @journal.push(:will_talk(person))
      @town.hold(person, sack_sight * sack_step_ticks)  // long enough for her to walk over
    }

    @notes[Int(person)].has_seen_sack = true
    if @note(person).was_calmed_by_sack or not @can_be_calmed(person) { continue }
    @town.calm(person)
    @notes[Int(person)].was_calmed_by_sack = true
    @journal.push(:saw_sack(person, @town.rumor.belief(person)))
  }
}
