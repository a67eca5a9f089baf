// Her notebook: a line for each person, with what they've told her and what she can still try.
import extra/term_ui as ui
import extra/tui { Run }
import ./game { Answer, Game }
import ./people { Person }
import ./styles

pub fn show(game: Game) {
  ui.label("Notebook for town {game.number}", style: styles.bold)
  ui.separator()
  ui.label("Who   Mood      Nature   Had it from    Spent       Friends", style: styles.dim)

  for person in Person.all { entry(game, person) }
  ui.label("")
  ui.text("The ledger and the sack can each calm a person once, and then they're spent.")
  ui.spacer()
}

fn entry(game: Game, person: Person) {
  belief = game.town.rumor.belief(person)
  note = game.note(person)
  source = if note.answer is some(answer) { summary(answer) } else { "" }
  var spent = List<Text>()
  if note.was_calmed_by_ledger { spent.push("ledger") }
  if note.was_calmed_by_sack { spent.push("sack") }
  friends =
    game.town.rumor.friendships.friends_of(person).map(friend => friend.title.first_bytes(2))

  who = person.title.pad_end(6) + belief.label.pad_end(10)
  details = person.nature.name.pad_end(9) + source.pad_end(15) + spent.join(" ").pad_end(12)
  ui.styled_text(
    [Run { text: who, style: styles.of_belief(belief) }, Run { text: details + friends.join(" ") }],
    wraps: false,
  )
}

fn summary(answer: Answer) -> Text {
  match answer {
    :knows_nothing => "didn't believe"
    :names(:told_by(teller)) => teller.title
    :names(:basket_of(owner)) => "{owner.title}'s basket"
    :names(:sign(:thin_shelves)) => "the shelves"
    :names(:sign(:short_ledger)) => "the ledger"
    :names(:sign(:your_question)) => "you!"
    :wants_ledger | :wants_sack | :evades => "wouldn't say"
    :names(:misreading) | :confesses => "began it!"
  }
}

test summary {
  :knows_nothing                => "didn't believe"
  :names(:told_by(:ada))        => "Ada"
  :names(:basket_of(:gus))      => "Gus's basket"
  :names(:sign(:thin_shelves))  => "the shelves"
  :names(:sign(:short_ledger))  => "the ledger"
  :names(:sign(:your_question)) => "you!"
  :confesses                    => "began it!"
}
