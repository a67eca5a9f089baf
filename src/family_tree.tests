import ./friendships { Friendships }
import ./players { Strategy }

fn lines(rows: [Row]) -> List<Text> {
  rows.map(row => "{row.branches}{row.who.title} {row.source}")
}

test "the tree shows each source, and a relapse has a row of its own" {
  var rumor = Rumor.new(Friendships { pairs: [(:ada, :bert), (:ada, :cora), (:bert, :cora)] }, :ada)
  rumor.frighten(:bert, :told_by(:ada), 0)
  rumor.frighten(:ned, :sign(:your_question), 3)
  rumor.frighten(:cora, :told_by(:ada), 12)
  rumor.frighten(:gus, :basket_of(:bert), 13)
  rumor.calm(:bert)
  rumor.frighten(:bert, :told_by(:cora), 130)
  rumor.frighten(:flo, :basket_of(:bert), 131)
  expect lines(of_rumor(rumor, stories.of_town(1))) == [
    "Ada saw the carter mending a wheel, last week",
    "├─Bert told by Ada, last week",
    "│ └─Gus saw Bert's basket, Mon 9:05",
    "└─Cora told by Ada, Mon 9:00",
    "  └─Bert again: told by Cora, Tue 8:50",
    "    └─Flo saw Bert's basket, Tue 8:55",
    "Ned heard it from you, when you asked, Mon 8:15",
  ]

  expect of_retraction(rumor).is_empty()
  rumor.retract(240)
  rumor.pass_retraction(:ada, :cora, 241)
  rumor.pass_retraction(:cora, :bert, 242)
  expect lines(of_retraction(rumor)) == [
    "Ada took it back, Wed 8:00",
    "└─Cora told by Ada, Wed 8:05",
    "  └─Bert told by Cora, Wed 8:10",
  ]
}

// Reads a tree as a player would, and returns each row's person and the one that it hangs under.
fn links(rows: [Row]) -> List<(Person, Person?)> {
  List.filled_by(rows.size, i => {
    depth = rows[i].branches.char_count()
    (rows[i].who, rows[..i].last_where(above => above.branches.char_count() < depth)?.who)
  })
}

fn have_same_items(a: [(Person, Person?)], b: [(Person, Person?)]) -> Bool {
  a.size == b.size
    and a.all(link => a.count(other => other == link) == b.count(other => other == link))
}

test "after a whole game, the trees hang everyone under their source" (
  number: Int,
  strategy: Strategy,
) {
  set_time_limit(120s)
  rumor = players.play(number, strategy).town.rumor
  expect have_same_items(
    links(of_rumor(rumor, stories.of_town(number))),
    rumor.hearings.map(hearing => (hearing.who, hearing.source.person())),
  )
  expect have_same_items(
    links(of_retraction(rumor)),
    rumor.retractions.map(retraction => (retraction.who, retraction.from)),
  )
}
