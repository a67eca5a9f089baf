// Draws the town from above.
import extra/tui { Frame, Style }
import ./game { Game }
import ./people { Person }
import ./rumor { Belief }
import ./streets { Cell }
import ./town { Topic }

table scenery_style(char: Char) -> Style {
  '▄' or '█'        => Style { color: :numbered(95) }
  '♣' or ','        => Style { color: :numbered(65) }
  '≈' or '╥' or '╖' => Style { color: :numbered(67) }
  'A'..='Z' or '\'' => Style {}
  else              => Style { color: :numbered(244) }
}

pub table belief_style(belief: Belief) -> Style {
  :unaware   => Style { bold: true }
  :worried   => Style { color: :yellow, bold: true }
  :frantic   => Style { color: :red, bold: true, reverse: true }
  :reassured => Style { color: :cyan, bold: true }
  :set_right => Style { color: :green, bold: true }
}

pub table chat_mark(topic: Topic) -> (Str, Style) {
  :small_talk => ("..", Style {})
  :rumor      => ("!!", Style { color: :yellow })
  :retraction => ("ok", Style { color: :green })
}

pub const player_style = Style { bold: true, reverse: true }
pub const lead_style = Style { color: :black, background: :white }
pub const basket_style = Style { color: :magenta }

// Believers are in capitals, so that they stand out without color.
pub fn initials(person: Person, belief: Belief) -> Text {
  letters = person.title.first_bytes(2)
  if belief.is_afraid { letters.upper_ascii() } else { letters }
}

pub fn draw(edit frame: Frame, game: Game, partner: Person?) {
  for row, line in streets.picture {
    for column, char in line.char_list() { frame.put(column, row, "{char}", scenery_style(char)) }
  }

  // Marks go first, so that they never hide anybody.
  for person in Person.all {
    bags = game.town.basket(person)
    beside = game.town.position(person).toward(:east)
    if bags > 1 { put(edit frame, beside, "{bags}", basket_style) }
  }

  for chat in game.town.ongoing_chats() {
    (mark, style) = chat_mark(chat.topic)
    put(edit frame, game.town.position(chat.speaker).toward(:north), mark, style)
  }

  leads = game.leads()
  for person in leads {
    put(edit frame, game.town.position(person).toward(:north), "??", lead_style)
  }

  // Where people overlap, a believer is drawn on top, and otherwise whoever matters most to her.
  bottom_to_top = Person.all.sorted_by(person => {
    (game.town.rumor.believes(person), partner == person, leads.has(person))
  })

  for person in bottom_to_top {
    belief = game.town.rumor.belief(person)
    style = Style { ..belief_style(belief), underline: partner == person }
    put(edit frame, game.town.position(person), initials(person, belief), style)
  }

  put(edit frame, game.at, if game.has_sack() { "@S" } else { "@ " }, Style {
    bold: true,
    reverse: true,
  })
}

fn put(edit frame: Frame, cell: Cell, text: Str, style: Style) {
  frame.put(2 * cell.x, cell.y, text, style)
}
