// Her progress through the month: what follows the week that she is playing.
part of game

// The week that she can carry on to, if she has won one of the first three.
pub fn Game.next_week(self) -> Week? {
  claim (result is not none) == (@town.ending() == :delivered and @week().number < 4)
  claim if result is some(next) {
    next.number == @week().number + 1 and next.left == @town.sugar.shelves
  }

  if @town.ending() != :delivered or @week().number == month.weeks { return none }
  Week { number: @week().number + 1, left: @town.sugar.shelves }
}

// There's a verdict once she has won the last week, and with it the month.
pub fn Game.verdict(self) -> Verdict? {
  spec has_won = @town.ending() == :delivered and @week().number == 4
  spec left = @town.sugar.shelves
  claim (result == :kept_on) == (has_won and 1 <= left <= 8)
  claim (result == :raise) == (has_won and 9 <= left <= 16)
  claim (result == :partner) == (has_won and 17 <= left <= 24)
  claim (result is none) == not has_won

  if @town.ending() != :delivered or @week().number < month.weeks { return none }
  month.verdict(@town.sugar.shelves)
}

// The week to start from if she stops now. Week 1 needs no note, and nothing follows a won month.
pub fn Game.week_to_resume(self) -> Week? {
  claim result
    == if @town.ending() == :delivered {
      @next_week()
    } else if @week().number > 1 {
      @week()
    } else {
      none
    }

  if @verdict() is not none { return none }
  week = @next_week() else @week()
  if week == month.first_week { none } else { week }
}

// The weekend neither makes nor loses a bag: the pantries are used, and 68 are delivered.
pub proof fn weekend_keeps_accounts(game: Game, next: Week) {
  require game.next_week() == next

  spec friday = game.town.sugar
  spec monday = Game.new(game.number, next).town.sugar
  claim monday.shelves == friday.shelves + 68 and monday.in_pantries() == 0
  claim monday.used == friday.used + friday.in_pantries()
}
