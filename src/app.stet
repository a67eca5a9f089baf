// The state of the interface around a game, and what each of the player's commands does.
import ./calendar
import ./game { Game }
import ./month { Week }
import ./people { Person }
import ./streets { Direction }

pub type Command = walk(Direction) | wait | wait_long | ask | show_ledger | shift_sack | pass_it_on

pub type Restart = replay | new_town

pub type Page =
  | help
  | street
  | notebook
  | giving_up
  | closing
  | restarting(Restart, at_stake: Week)  // asks first, under the closing page

pub type App {
  pub page: Page = :street,
  pub readonly game: Game,
  // The journal's entries from here on are the latest news.
  pub readonly news_start: Size = 0,
  chosen: Person? = none,
}

// A random town gets a number that's short enough to pass on.
pub fn random_town() -> Int { 1 + Random.below(9999) }

pub fn App.new(town_number: Int, week: Week = month.first_week) -> App {
  App.showing(Game.new(town_number, week))
}

pub fn App.showing(take game: Game) -> App { App { game } }

// Asks first if she would lose a week that she has reached.
pub fn App.request_restart(edit self, restart: Restart) {
  at_stake = match restart {
    :replay => @game.next_week()
    :new_town => @game.week_to_resume()
  }

  if at_stake is some(week) { @page = :restarting(restart, week) } else { @restart(restart) }
}

pub fn App.restart(edit self, restart: Restart) {
  self = match restart {
    :replay => App.new(@game.number, @game.week())
    :new_town => App.new(random_town())
  }
}

// Who she would talk to: the one that she chose, or else a lead, or else whoever is nearest.
pub fn App.partner(self) -> Person? {
  nearby = @game.nearby()
  if @chosen is some(person) and nearby.has(person) { return person }
  leads = @game.leads()
  nearby.first_where(person => leads.has(person)) else nearby.first()
}

pub fn App.choose_next_partner(edit self) {
  current = @partner() else return
  nearby = @game.nearby()
  at = nearby.find(current) else panic("her partner is nearby")
  @chosen = nearby[(at + 1) % nearby.size]
}

pub fn App.perform(edit self, command: Command) {
  journal_size = @game.journal.size

  // A conversation stays with one person until she walks off.
  @chosen = if command is :walk(_) { none } else { @partner() }
  match command {
    :walk(direction) => @game.walk(direction)
    :shift_sack => @game.shift_sack()
    :wait => @game.wait(1)
    :wait_long if @game.is_quiet() => @game.wait_for_friday()
    :wait_long => @game.wait(calendar.ticks_per_hour)
    :ask => if @chosen is some(person) { @game.ask(person) }
    :show_ledger => if @chosen is some(person) { @game.show_ledger(person) }
    :pass_it_on => if @chosen is some(person) { @game.pass_it_on(person) }
  }

  if @game.journal.size > journal_size { @news_start = journal_size }
}
