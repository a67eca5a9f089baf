// The first page, which explains the game.
import extra/term_ui as ui
import extra/tui { Run, Style }
import ./rumor { Belief }
import ./styles
import ./town { Topic }

const keys: List<(Text, Text)> = [
  ("arrows", "Walk. The town moves only when you do, five minutes to a step."),
  ("a", "Ask who told them. Don't put ideas into nervous heads."),
  ("l", "Show the stockroom ledger. It calms a person once, and the discreet"),
  ("", "won't talk without it."),
  ("s", "Fetch or return a full sack, at the shop. Walking the streets with it"),
  ("", "calms each onlooker once, and the stubborn won't talk without it."),
  ("p", "Pass it on. Send someone who is set right to a friend who believes it."),
  ("Tab", "Turn to someone else within reach."),
  ("Space z", "Wait five minutes, or an hour."),
]

pub fn show() {
  ui.label("PLENTY OF SUGAR", style: styles.bold, align: :center)
  ui.separator()
  ui.text(
    "Somebody has said that sugar is running out. It isn't, unless people keep buying double. You "
      + "are the grocer's assistant, and the shelves must last until Friday. Follow the rumor from "
      + "teller to teller, get whoever began it to own up, and show them the ledger. Their "
      + "retraction will go from friend to friend, and it's the only calm that lasts."
  )
  ui.text(
    "A month has four weeks, each with a new rumor and more believers. Win one to carry on, with "
      + "what's left on the shelves and 68 bags more. The grocer judges you by the bags left after "
      + "week 4. Quit, and you're told how to carry on."
  )
  for (key, meaning) in keys {
    ui.styled_text([Run { text: key.pad_end(9), style: styles.bold }, Run { text: meaning }])
  }

  ui.label("")
  legend()
  ui.spacer()
}

fn legend() {
  ui.styled_text(Belief.all.flat_map(belief => {
    sample(styles.initials(:ada, belief), styles.of_belief(belief), belief.label)
  }))

  ui.styled_text(
    sample("@ ", styles.player, "you")
      + sample("??", styles.lead, "a lead")
      + sample("2", styles.basket, "bags in a basket")
  )
  ui.styled_text(
    chat_sample(:small_talk, "small talk")
      + chat_sample(:rumor, "the rumor")
      + chat_sample(:retraction, "the retraction")
  )
}

fn chat_sample(topic: Topic, meaning: Str) -> List<Run> {
  (mark, style) = styles.chat_mark(topic)
  sample(mark, style, meaning)
}

fn sample(mark: Str, style: Style, meaning: Str) -> List<Run> {
  [Run { text: mark, style }, Run { text: " {meaning}   " }]
}
