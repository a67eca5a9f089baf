// The state of the interface around a game, and what each of the player's commands does.
import ./calendar
import ./game { Game }
import ./month { Week }
import ./people { Person }
import ./streets { Direction }

pub type Command = walk(Direction) | wait | wait_long | ask | show_ledger | shift_sack | pass_it_on

// The ways out of a week that may lose her something.
pub type Exit = quit | replay | new_town

pub type Page =
  | help
  | street
  | notebook
  | closing
  | question(Exit, at_stake: Week)  // asks whether she means it, over `page_behind`

pub type App {
  pub page: Page = :street,
  pub readonly game: Game,
  // The journal's entries from here on are the latest news.
  pub readonly news_start: Size = 0,
  pub readonly has_quit: Bool = false,
  chosen: Person? = none,
}

// A random town gets a number that's short enough to pass on.
pub fn random_town() -> Int { 1 + Random.below(9999) }

pub fn App.new(town_number: Int, week: Week = month.first_week) -> App {
  App.showing(Game.new(town_number, week))
}

pub fn App.showing(take game: Game) -> App { App { game } }

// Begins the next week, if she has won her way to one.
pub fn App.carry_on(edit self) {
  if @game.next_week() is some(week) { self = App.new(@game.number, week) }
}

// Asks first if she has something to lose.
pub fn App.request(edit self, exit: Exit) {
  if @at_stake(exit) is some(week) { @page = :question(exit, week) } else { @leave(exit) }
}

// The week that she would lose by leaving this way.
fn App.at_stake(self, exit: Exit) -> Week? {
  match exit {
    // Q is next to A, so a slip of the finger mustn't end a week that's under way.
    :quit => if @game.town.now == 0 or @game.is_over() { none } else { @game.week() }
    :replay => @game.next_week()
    :new_town => @game.week_to_resume()
  }
}

pub fn App.leave(edit self, exit: Exit) {
  match exit {
    :quit => @has_quit = true
    :replay => self = App.new(@game.number, @game.week())
    :new_town => self = App.new(random_town())
  }
}

// What's shown while she's asked about leaving, and what she goes back to if she says no.
pub table page_behind(exit: Exit) -> Page {
  :quit                => :street
  :replay or :new_town => :closing
}

// Who she would talk to: the one that she chose, or else a lead, or else whoever is nearest.
pub fn App.partner(self) -> Person? {
  nearby = @game.nearby()
  if @chosen is some(person) and nearby.has(person) { return person }
  leads = @game.leads()
  nearby.first_where(person => leads.has(person)) else nearby.first()
}

pub fn App.choose_next_partner(edit self) {
  current = @partner() else return
  nearby = @game.nearby()
  at = nearby.find(current) else panic("her partner is nearby")
  @chosen = nearby[(at + 1) % nearby.size]
}

pub fn App.perform(edit self, command: Command) {
  journal_size = @game.journal.size

  // A conversation stays with one person until she walks off.
  @chosen = if command is :walk(_) { none } else { @partner() }
  match command {
    :walk(direction) => @game.walk(direction)
    :shift_sack => @game.shift_sack()
    :wait => @game.wait(1)
    :wait_long if @game.is_quiet() => @game.wait_for_friday()
    :wait_long => @game.wait(calendar.ticks_per_hour)
    :ask => if @chosen is some(person) { @game.ask(person) }
    :show_ledger => if @chosen is some(person) { @game.show_ledger(person) }
    :pass_it_on => if @chosen is some(person) { @game.pass_it_on(person) }
  }

  if @game.journal.size > journal_size { @news_start = journal_size }
}
