// Helpers that reach inside a Game. Its tests are beside its parts, in game/.

// Puts her beside someone at once, wherever they are.
fn Game.meet(edit self, person: Person) { @at = @town.position(person) }

// In play these signs mostly come too late to be retold. Here one frightens somebody on Monday
// morning, everyone else who can be is calmed, and the town is left to itself.
pub fn week_after_fright(number: Int, sign: Sign) -> Game {
  var game = Game.new(number)
  for person in Person.all.filter(person => game.can_be_calmed(person)) { game.town.calm(person) }
  witness = Person.all.first_where(person => game.town.rumor.belief(person) == :unaware)
  game.town.frighten(witness else panic("only six have heard it"), sign)
  while not game.is_over() { game.wait(1) }
  game
}

// Everyone calms down on Monday morning, so the week is won with four bags more than were left.
pub fn calm_week(number: Int, week: Week) -> Game {
  var game = Game.new(number, week)
  for person in Person.all { game.town.calm(person) }
  game.wait_for_friday()
  game
}

// She is at the shop as this day begins in town 1, which `town.calm_morning` has staged.
pub fn calm_morning(day: Int, spare: Int, shoppers: Int, at_counter: Int = 0) -> Game {
  Game { number: 1, town: town.calm_morning(day, spare, shoppers, at_counter) }
}

// The original teller has taken it back, and is within her reach as the week ends.
pub fn week_ended_beside_teller() -> Game {
  var game = Game.new(1)
  game.town.retract()
  while not game.is_over() { game.wait(1) }
  game.meet(game.town.rumor.original_teller)
  game
}

// Asks, and shows the ledger or the sack if that's what it takes.
fn Game.answer_of(edit self, person: Person) -> Answer? {
  @meet(person)
  @ask(person)
  if @is_holding_out(person) {
    @meet(person)  // Night may have fallen, and parted them.
    if @note(person).answer == :wants_sack { @show_sack(person) } else { @show_ledger(person) }
    @meet(person)
    @ask(person)
  }

  @note(person).answer
}

fn Game.reaction_of(edit self, person: Person) -> Reaction {
  @meet(person)
  reaction = @reaction_to_ledger(person)
  @show_ledger(person)
  reaction
}

// Takes a step with the sack, from wherever this person is standing.
fn Game.parade_past(edit self, person: Person) {
  @meet(person)
  @walk(Direction.all.first_where(way => @at.toward(way).is_open()) else panic("no way out"))
}

// Fetches the sack, parades it past this person and puts it back.
fn Game.show_sack(edit self, person: Person) {
  while not @note(person).has_seen_sack and not @is_over() and @town.sugar.can_fill_sack() {
    @at = streets.shop_door
    if @has_sack() { @parade_past(person) } else { @shift_sack() }
  }

  @at = streets.shop_door
  if @has_sack() { @shift_sack() }
}
