// The styles and marks that the map, the sidebar and the pages share.
import extra/tui { Style }
import ./people { Person }
import ./rumor { Belief }
import ./town { Topic }

pub const bold = Style { bold: true }
pub const dim = Style { dim: true }
pub const warning = Style { color: :red, bold: true }
pub const all_well = Style { color: :green }

pub const player = Style { bold: true, reverse: true }
pub const lead = Style { color: :black, background: :white }
pub const basket = Style { color: :magenta }

pub table of_belief(belief: Belief) -> Style {
  :unaware   => Style { bold: true }
  :worried   => Style { color: :yellow, bold: true }
  :frantic   => Style { color: :red, bold: true, reverse: true }
  :reassured => Style { color: :cyan, bold: true }
  :set_right => Style { color: :green, bold: true }
}

pub table chat_mark(topic: Topic) -> (Str, Style) {
  :small_talk => ("..", Style {})
  :rumor      => ("!!", Style { color: :yellow })
  :retraction => ("ok", Style { color: :green })
}

// Believers are in capitals, so that they stand out without color.
pub fn initials(person: Person, belief: Belief) -> Text {
  letters = person.title.first_bytes(2)
  if belief.is_afraid { letters.upper_ascii() } else { letters }
}
