// The page at the end of a week: how it went, and the family trees.
import extra/term_ui as ui
import extra/tui { Run }
import ./calendar
import ./family_tree { Row }
import ./game { Game }
import ./month { Verdict }
import ./people { Person }
import ./rumor { Belief, Rumor }
import ./stories { Story }
import ./styles

pub fn show(game: Game) {
  rumor = game.town.rumor
  story = game.story()
  ui.row(gap: 1, () => {
    ui.text("Town {game.number}: {headline(game)}", style: styles.bold, width: :fill)
    ui.label(game.week().title(), style: styles.bold)
  })

  ui.separator()
  ui.scroll("closing", () => {
    if game.verdict() is some(verdict) { month_won(game.town.sugar.shelves, verdict) }
    ui.text(accounts(game))
    ui.text(growth(rumor, story))
    tree(game, "The rumor's family tree", family_tree.of_rumor(rumor, story, game.week().number))
    if rumor.is_retracted() {
      tree(game, "The retraction's family tree", family_tree.of_retraction(rumor))
    }

    untouched = Person.all.filter(person => rumor.first_hearing(person) is none)
    if not untouched.is_empty() {
      ui.label("")
      ui.text("Never believed it: {untouched.map(person => person.title).join(", ")}")
    }
  })

  legend()
  ui.label("Scroll with Up, Down, Page Up, Page Down, Home and End.", style: styles.dim)
}

fn month_won(bags_left: Int, verdict: Verdict) {
  bags = bags_left.with_noun("bag", "bags")
  possible = month.most_left_after(month.weeks)
  ui.text(
    "You have won the month, with {bags} left out of a possible {possible}.",
    style: styles.bold,
  )
  ui.text(grocers_words(verdict))
  ui.label("")
}

table grocers_words(verdict: Verdict) -> Str {
  :kept_on => `"That was closer than I like," says the grocer. You are kept on.`
  :raise   => `"A tidy month's work," says the grocer. You get a raise.`
  :partner => `"Fetch the signwriter," says the grocer. You are made a partner.`
}

fn legend() {
  samples = Belief.all.flat_map(belief => {
    [Run { text: "  " }, Run { text: belief.label, style: styles.of_belief(belief) }]
  })

  ui.styled_text([Run { text: "Colors are final moods:" }] + samples)
}

fn headline(game: Game) -> Text {
  town = game.town
  if town.ending() == :sold_out {
    return "it made itself true on {calendar.day_name_at(town.now)} at {calendar.clock(town.now)}."
  }

  if town.sugar.in_pantries() == 0 { return "plenty of sugar, and not a bag hoarded!" }
  if town.sugar.shelves <= 3 { "the shelves lasted, by a spoonful." } else { "plenty of sugar!" }
}

fn accounts(game: Game) -> Text {
  bags = game.town.sugar
  "Of {game.week().bags_so_far()} bags: {bags.shelves} on the shelves, {bags.in_pantries()} in "
    + "pantries and {bags.used} used."
}

// How the town's story grew. The witnesses' tales are no part of it.
fn growth(rumor: Rumor, story: Story) -> Text {
  tales = Person.all.filter_map(person => rumor.tale_of(person))
  tallest = tales.filter(tale => tale.beginning == :misreading).max_by(tale => tale.retellings)
    else panic("the original teller has the story")
  "It began as \"{story.versions[0]}\", and grew to \"{story.tell(tallest)}\"."
}

// Each name has the color of what that person believed at the end.
fn tree(game: Game, title: Str, rows: [Row]) {
  ui.label("")
  ui.label(title, style: styles.bold)
  for row in rows {
    ui.styled_text([
      Run { text: row.branches, style: styles.dim },
      Run { text: row.who.title, style: styles.of_belief(game.town.rumor.belief(row.who)) },
      Run { text: " {row.source}" },
    ])
  }
}
