// The column beside the map: who is within reach, and who to look for next.
import extra/term_ui as ui
import extra/tui { Run }
import ./app { App }
import ./game { Game }
import ./people { Person }
import ./streets
import ./styles

// The most people within reach that there's room for.
const listed = 4
const company_rows = listed + 3

// The sidebar is as tall as the map, and one row has the count of believers.
const lead_rows = streets.height - company_rows - 1

pub fn show(app: App) {
  ui.column(height: :fixed(company_rows), () => company(app))
  leads(app.game)
}

fn company(app: App) {
  partner = app.partner() else return ui.label("Nobody within reach", style: styles.dim)
  others = app.game.nearby().filter(person => person != partner)
  ui.label(company_heading(1 + others.size), style: styles.dim)
  person_line(app.game, "▸ ", partner)
  ui.label("  {partner.nature.name} {partner.trade}")
  for person in others.first_items(listed - 1) { person_line(app.game, "  ", person) }

  // The line of keys is full, so this one is offered here.
  is_playing = app.page == :street and not app.game.is_over()
  if is_playing and app.game.town.rumor.belief(partner) == :set_right {
    ui.label("Press p to pass it on.", style: styles.bold)
  }
}

fn company_heading(in_reach: Int) -> Text {
  if in_reach > listed { return "{in_reach} with you (Tab: next)" }
  if in_reach > 1 { "With you (Tab: next)" } else { "With you" }
}

fn person_line(game: Game, marker: Str, person: Person) {
  belief = game.town.rumor.belief(person)
  text = "{marker}{person.title.pad_end(7)}{belief.label}"
  bags = game.town.basket(person)
  basket = if bags == 0 { "" } else { " {bags.with_noun("bag", "bags")}" }
  ui.styled_text(
    [Run { text, style: styles.of_belief(belief) }, Run { text: basket }],
    wraps: false,
  )
}

fn leads(game: Game) {
  ui.label(
    "{game.town.rumor.believer_count()} of {people.population} believe it",
    style: styles.dim,
  )
  if game.is_over() { return }
  if game.town.bags_to_spare() <= 0 {
    return ui.text("There's no longer enough to go around. The rumor is coming true.")
  }

  if game.leads().is_empty() { return ui.text(advice(game)) }
  (shown, more) = fit_leads(game, game.leads())
  for person in shown { ui.label("? {person.title}{reason(game, person)}") }
  if more > 0 { ui.label("and {more} more") }
}

// Returns the leads to list, with whoever has owned up first, and how many more there are.
fn fit_leads(game: Game, all: [Person]) -> (List<Person>, Int) {
  // Each lead is listed or counted, and they're counted only if the rows are full.
  claim result.0.size + result.1 == all.size
  claim every person: Person { result.0.count_of(person) <= all.count_of(person) }
  claim if all.size <= lead_rows { result.1 == 0 } else { result.0.size + 1 == lead_rows }
  claim every person in all {
    if game.note(person).answer == :confesses { result.0.first() == person }
  }

  var shown = all.sorted_by(person => game.note(person).answer != :confesses)
  if all.size > lead_rows { shown.truncate(lead_rows - 1) }
  more = all.size - shown.size
  (shown, more)
}

fn advice(game: Game) -> Text {
  rumor = game.town.rumor
  if game.is_quiet() { return "All is calm. Press z to wait for Friday." }
  if rumor.believer_count() == 0 { return "All is calm. Take the sack back to the shop." }
  if not rumor.is_retracted() { return "Ask someone in CAPITALS who told them." }
  "{rumor.original_teller.title} has taken it back, but word travels slowly. Calm the rest before "
    + "they shop."
}

fn reason(game: Game, lead: Person) -> Text {
  note = game.note(lead)
  if note.answer == :confesses { return " began it: ledger!" }
  if note.answer is some(:wants_ledger | :wants_sack) {
    if not game.is_holding_out(lead) { return " will talk now" }
    return if note.answer == :wants_sack { " wants the sack" } else { " wants the ledger" }
  }

  if game.named_by(lead) is some(witness) { ", says {witness.title}" } else { " was evasive" }
}
