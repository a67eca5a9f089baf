// The closing family trees, which show where everyone got the rumor and its retraction.
import ./calendar { Time }
import ./people { Person }
import ./rumor { Retraction, Rumor, Source }
import ./stories { Story }

pub data Row { branches: Text, who: Person, source: Text }

// Has a row for each time that somebody came to believe the rumor.
pub fn of_rumor(rumor: Rumor, story: Story) -> List<Row> {
  hearings = rumor.hearings
  lay_out(List.filled_by(hearings.size, i => parent_hearing(rumor, i))).map(((i, branches)) => {
    hearing = hearings[i]
    again = if hearings[..i].any(earlier => earlier.who == hearing.who) { "again: " } else { "" }
    source = "{again}{describe(hearing.source, story)}, {when(hearing.at)}"
    Row { branches, who: hearing.who, source }
  })
}

pub fn of_retraction(rumor: Rumor) -> List<Row> {
  retractions = rumor.retractions
  parents = retractions.map(child => retractions.find_where(parent => child.from == parent.who))
  lay_out(parents).map(((i, branches)) => {
    Retraction { who, from, at } = retractions[i]
    source = if from is some(friend) { "told by {friend.title}" } else { "took it back" }
    Row { branches, who, source: "{source}, {when(at)}" }
  })
}

// A hearing hangs under the latest one, at that time, of the person that it came from.
fn parent_hearing(rumor: Rumor, index: Size) -> Int? {
  require index < rumor.hearings.size

  claim (result is none) == (rumor.hearings[index].source.person() is none)
  claim if result is some(parent) {
    parent < index and rumor.hearings[index].source.person() == rumor.hearings[parent].who
  }

  giver = try rumor.hearings[index].source.person()
  rumor.hearings[..index].find_last_where(hearing => hearing.who == giver)
}

fn describe(source: Source, story: Story) -> Text {
  match source {
    :misreading => "saw {story.sight}"
    :told_by(teller) => "told by {teller.title}"
    :basket_of(owner) => "saw {owner.title}'s basket"
    :sign(:thin_shelves) => "saw the thin shelves"
    :sign(:short_ledger) => "saw the ledger fall short"
    :sign(:your_question) => "heard it from you, when you asked"
  }
}

// Whatever is dated 0 happened before the week began.
fn when(time: Time) -> Text {
  if time == 0 { return "last week" }
  "{calendar.day_name(time).first_bytes(3)} {calendar.clock(time)}"
}

// Takes each item's parent, and returns the items in the order of a tree, with the lines to draw
// before each.
fn lay_out(parents: [Int?]) -> List<(Int, Text)> {
  var rows = List<(Int, Text)>()
  for item, parent in parents {
    if parent is not none { continue }
    rows.push((item, ""))
    add_children(edit rows, parents, item, "")
  }

  rows
}

fn add_children(edit rows: List<(Int, Text)>, parents: [Int?], parent: Int, indent: Str) {
  last = parents.find_last_where(other => other == parent)
  for item, other in parents {
    if other != parent { continue }
    (branch, below) = if last == item { ("└─", "  ") } else { ("├─", "│ ") }
    rows.push((item, indent + branch))
    add_children(edit rows, parents, item, indent + below)
  }
}
