// The closing family trees, which show where everyone got the rumor and its retraction.
part proofs/family_tree

import ./calendar { Time }
import ./month { WeekNumber }
import ./people { Person }
import ./rumor { Hearing, Retraction, Rumor, Source }
import ./stories { Story }

// `entry` is the position of the hearing or the retraction that the row shows.
pub data Row { entry: Int, branches: Text, who: Person, source: Text }

// Has a row for each time that somebody came to believe the rumor.
pub fn of_rumor(rumor: Rumor, story: Story, week_number: WeekNumber) -> List<Row> {
  claim every i in 0..rumor.hearings.size { result.count(row => row.entry == i) == 1 }
  claim every row in result {
    0 <= row.entry < rumor.hearings.size
      and row.who == rumor.hearings[row.entry].who
      and row.source == caption(rumor.hearings, row.entry, story, week_number)
  }

  hearings = rumor.hearings
  lay_out(List.filled_by(hearings.size, i => parent_hearing(rumor, i))).map(((entry, branches)) => {
    source = caption(hearings, entry, story, week_number)
    Row { entry, branches, who: hearings[entry].who, source }
  })
}

fn caption(hearings: [Hearing], entry: Int, story: Story, week_number: WeekNumber) -> Text {
  hearing = hearings[entry]
  again = if hearings[..entry].any(earlier => earlier.who == hearing.who) { "again: " } else { "" }

  // Whatever is dated 0 happened before the week began.
  before_monday = if week_number == 1 { "last week" } else { "at the weekend" }
  date = if hearing.at == 0 { before_monday } else { when(hearing.at) }
  "{again}{describe(hearing.source, story)}, {date}"
}

pub fn of_retraction(rumor: Rumor) -> List<Row> {
  claim every i in 0..rumor.retractions.size { result.count(row => row.entry == i) == 1 }
  claim every row in result {
    0 <= row.entry < rumor.retractions.size and row.who == rumor.retractions[row.entry].who
  }

  retractions = rumor.retractions
  parents = retractions.map(child => retractions.find_where(parent => child.from == parent.who))
  lay_out(parents).map(((entry, branches)) => {
    Retraction { who, from, at } = retractions[entry]
    source = if from is some(friend) { "told by {friend.title}" } else { "took it back" }
    Row { entry, branches, who, source: "{source}, {when(at)}" }
  })
}

// A hearing hangs under the latest one, at that time, of the person that it came from.
fn parent_hearing(rumor: Rumor, index: Size) -> Int? {
  require index < rumor.hearings.size

  claim (result is none) == (rumor.hearings[index].source.person() is none)
  claim if result is some(parent) {
    parent < index and rumor.hearings[index].source.person() == rumor.hearings[parent].who
  }

  giver = try rumor.hearings[index].source.person()
  rumor.hearings[..index].find_last_where(hearing => hearing.who == giver)
}

fn describe(source: Source, story: Story) -> Text {
  match source {
    :misreading => "saw {story.sight}"
    :told_by(teller) => "told by {teller.title}"
    :basket_of(owner) => "saw {owner.title}'s basket"
    :sign(:thin_shelves) => "saw the thin shelves"
    :sign(:short_ledger) => "saw the ledger fall short"
    :sign(:your_question) => "heard it from you, when you asked"
  }
}

fn when(time: Time) -> Text {
  "{calendar.day_name_at(time).first_bytes(3)} {calendar.clock(time)}"
}

// Takes each item's parent, and returns the items in the order of a tree, with the lines to draw
// before each.
fn lay_out(parents: [Int?]) -> List<(Int, Text)> {
  proved require parents_come_first(parents)

  claim every item in 0..parents.size { times_listed(result, item) == 1 }
  claim every row in result { 0 <= row.0 < parents.size }

  var rows = List<(Int, Text)>()
  for item, parent in parents {
    invariant every other in 0..parents.size {
      times_listed(rows, other) == times_below(parents, none, item, other)
    }

    prove every other in 0..parents.size { splits_at(parents, none, item, other) } by {
      one_more_branch(parents, none, item, other)
    }

    if parent is not none { continue }
    rows.push((item, ""))
    add_children(edit rows, parents, item, "")
  }

  rows
}

fn add_children(edit rows: List<(Int, Text)>, parents: [Int?], parent: Int, indent: Str) {
  proved require parents_come_first(parents)
  proved require every row in rows { 0 <= row.0 < parents.size }

  claim every row in rows { 0 <= row.0 < parents.size }
  claim every item in 0..parents.size {
    times_listed(rows, item)
      == times_listed(old rows, item) + times_below(parents, parent, parents.size, item)
  }

  last = parents.find_last_where(other => other == parent)
  for item, other in parents {
    invariant every i in 0..parents.size {
      times_listed(rows, i) == times_listed(old rows, i) + times_below(parents, parent, item, i)
    }

    prove every i in 0..parents.size { splits_at(parents, parent, item, i) } by {
      one_more_branch(parents, parent, item, i)
    }

    if other != parent { continue }
    (branch, below) = if last == item { ("└─", "  ") } else { ("├─", "│ ") }
    rows.push((item, indent + branch))
    add_children(edit rows, parents, item, indent + below)
  }
}
