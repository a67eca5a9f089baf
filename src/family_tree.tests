import ./friendships { Friendships }
import ./game { Game }
import ./month { Week }
import ./players { Strategy }
import ./rumor { Sign }
import ./stories

fn lines(rows: [Row]) -> List<Text> {
  rows.map(row => "{row.branches}{row.who.title} {row.source}")
}

test "the tree shows each source, and a relapse has a row of its own" {
  var rumor = Rumor.new(Friendships { pairs: [(:ada, :bert), (:ada, :cora), (:bert, :cora)] }, :ada)
  rumor.frighten(:bert, :told_by(:ada), 0)
  rumor.frighten(:ned, :sign(:your_question), 3)
  rumor.frighten(:cora, :told_by(:ada), 12)
  rumor.frighten(:gus, :basket_of(:bert), 13)
  rumor.calm(:bert)
  rumor.frighten(:bert, :told_by(:cora), 130)
  rumor.frighten(:flo, :basket_of(:bert), 131)
  rumor.frighten(:kit, :sign(:thin_shelves), 359)
  rumor.frighten(:lil, :sign(:short_ledger), 360)
  rumor.frighten(:dot, :basket_of(:kit), 479)
  expect lines(of_rumor(rumor, stories.of_week(1, 1), 1)) == [
    "Ada saw the carter mending a wheel, last week",
    "├─Bert told by Ada, last week",
    "│ └─Gus saw Bert's basket, Mon 9:05",
    "└─Cora told by Ada, Mon 9:00",
    "  └─Bert again: told by Cora, Tue 8:50",
    "    └─Flo saw Bert's basket, Tue 8:55",
    "Ned heard it from you, when you asked, Mon 8:15",
    "Kit saw the thin shelves, Wed 17:55",
    "└─Dot saw Kit's basket, Thu 17:55",
    "Lil saw the ledger fall short, Thu 8:00",
  ]

  expect of_retraction(rumor).is_empty()
  rumor.retract(240)
  rumor.pass_retraction(:ada, :cora, 241)
  rumor.pass_retraction(:cora, :bert, 242)
  expect lines(of_retraction(rumor)) == [
    "Ada took it back, Wed 8:00",
    "└─Cora told by Ada, Wed 8:05",
    "  └─Bert told by Cora, Wed 8:10",
  ]
}

// What a row says, and what the row that it hangs under says.
type Link = (Text, Text?)

// Reads a tree as a player would.
fn links(rows: [Row]) -> List<Link> {
  List.filled_by(rows.size, i => {
    depth = rows[i].branches.char_count()
    parent = rows[..i].last_where(above => above.branches.char_count() < depth)
    (words(rows[i]), parent.map(row => words(row)))
  })
}

fn words(row: Row) -> Text { "{row.who.title} {row.source}" }

// These are plain models of the trees, which share no code with them.
fn plain_time(tick: Int, week: Week) -> Text {
  if tick == 0 {
    return ["last week", "at the weekend"][min(week.number - 1, 1)]
  }

  minutes = 8 * 60 + tick % 120 * 5
  "{["Mon", "Tue", "Wed", "Thu"][tick / 120]} {minutes / 60}:{(minutes % 60).zero_pad(2)}"
}

fn plain_rumor_links(hearings: [Hearing], story: Story, week: Week) -> List<Link> {
  var links = List<Link>(), latest = Map<Person, Text>()
  for hearing in hearings {
    (how, giver): (Text, Person?) = match hearing.source {
      :misreading => ("saw {story.sight}", none)
      :told_by(teller) => ("told by {teller.title}", teller)
      :basket_of(owner) => ("saw {owner.title}'s basket", owner)
      :sign(:thin_shelves) => ("saw the thin shelves", none)
      :sign(:short_ledger) => ("saw the ledger fall short", none)
      :sign(:your_question) => ("heard it from you, when you asked", none)
    }

    again = if latest.has(hearing.who) { "again: " } else { "" }
    line = "{hearing.who.title} {again}{how}, {plain_time(hearing.at, week)}"
    links.push((line, giver.map(person => latest.get(person) else panic("{person} never had it"))))
    latest[hearing.who] = line
  }

  links
}

fn plain_retraction_links(retractions: [Retraction], week: Week) -> List<Link> {
  var links = List<Link>(), told = Map<Person, Text>()
  for retraction in retractions {
    Retraction { who, from, at } = retraction
    how = if from is some(friend) { "told by {friend.title}" } else { "took it back" }
    line = "{who.title} {how}, {plain_time(at, week)}"
    links.push((line, from.map(friend => told.get(friend) else panic("{friend} never heard"))))
    told[who] = line
  }

  links
}

fn have_same_items(a: [Link], b: [Link]) -> Bool {
  a.size == b.size
    and a.all(link => a.count(other => other == link) == b.count(other => other == link))
}

fn check_trees(game: Game) {
  (rumor, story, week) = (game.town.rumor, game.story(), game.week())
  expect have_same_items(
    links(of_rumor(rumor, story, week.number)),
    plain_rumor_links(rumor.hearings, story, week),
  )
  expect have_same_items(
    links(of_retraction(rumor)),
    plain_retraction_links(rumor.retractions, week),
  )
}

test "after a whole game, the trees hang everyone under their source, with its words and time" (
  number: Int,
  week: Week,
  strategy: Strategy,
) {
  set_time_limit(120s)
  check_trees(players.play(number, strategy, week: week))
}

test "the trees match their plain models after careless games, with every kind of source" {
  var sources = List<Source>()
  for number in 1..=30 {
    game = players.play_carelessly(number)
    check_trees(game)
    sources.append(game.town.rumor.hearings.map(hearing => hearing.source))
  }

  expect Sign.all.all(sign => sources.has(:sign(sign)))
}
