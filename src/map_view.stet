// Draws the town from above.
import extra/tui { Frame, Style }
import ./game { Game }
import ./people { Person }
import ./streets { Cell }
import ./styles

table scenery_style(char: Char) -> Style {
  '▄' or '█'        => Style { color: :numbered(95) }
  '♣' or ','        => Style { color: :numbered(65) }
  '≈' or '╥' or '╖' => Style { color: :numbered(67) }
  'A'..='Z' or '\'' => Style {}
  else              => Style { color: :numbered(244) }
}

pub fn draw(edit frame: Frame, game: Game, partner: Person?) {
  for row, line in streets.picture {
    for column, char in line.char_list() { frame.put(column, row, "{char}", scenery_style(char)) }
  }

  // Marks go first, so that they never hide anybody.
  for person in Person.all {
    bags = game.town.basket(person)
    beside = game.town.position(person).toward(:east)
    if bags > 1 { put(edit frame, beside, "{bags}", styles.basket) }
  }

  for chat in game.town.ongoing_chats() {
    (mark, style) = styles.chat_mark(chat.topic)
    put(edit frame, game.town.position(chat.speaker).toward(:north), mark, style)
  }

  leads = game.leads()
  for person in leads {
    put(edit frame, game.town.position(person).toward(:north), "??", styles.lead)
  }

  // Where people overlap, a believer is drawn on top, and otherwise whoever matters most to her.
  bottom_to_top = Person.all.sorted_by(person => {
    (game.town.rumor.believes(person), partner == person, leads.has(person))
  })

  for person in bottom_to_top {
    belief = game.town.rumor.belief(person)
    style = Style { ..styles.of_belief(belief), underline: partner == person }
    put(edit frame, game.town.position(person), styles.initials(person, belief), style)
  }

  put(edit frame, game.at, if game.has_sack() { "@S" } else { "@ " }, styles.player)
}

fn put(edit frame: Frame, cell: Cell, text: Str, style: Style) {
  frame.put(2 * cell.x, cell.y, text, style)
}
