// Draws the town from above.
import extra/tui { Frame, Style }
import ./game { Game }
import ./streets { Cell }

table scenery_style(char: Char) -> Style {
  '▄' or '█'        => Style { color: :numbered(95) }
  '♣' or ','        => Style { color: :numbered(65) }
  '≈' or '╥' or '╖' => Style { color: :numbered(67) }
  'A'..='Z' or '\'' => Style {}
  else              => Style { color: :numbered(244) }
}

pub fn draw(edit frame: Frame, game: Game) {
  for row, line in streets.picture {
    for column, char in line.char_list() { frame.put(column, row, "{char}", scenery_style(char)) }
  }

  put(edit frame, game.at, "@ ", Style { bold: true, reverse: true })
}

fn put(edit frame: Frame, cell: Cell, text: Str, style: Style) {
  frame.put(2 * cell.x, cell.y, text, style)
}
