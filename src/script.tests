import random
import ./game { week_after_fright }
import ./month { Week }
import ./players
import ./rumor { Sign }
import ./stories

fn answer_in_words(belief: Belief, answer: Answer) -> Text {
  words(Game.new(1), :asked(:flo, belief, answer))
}

test "an answer names its source, and nobody else" {
  (source, ending) = each(
    (Source.told_by(:ada), "I had it from Ada."),
    (:told_by(:percy), "I had it from Percy."),
    (:basket_of(:gus), "I saw Gus's basket."),
    (:sign(:thin_shelves), "I saw your shelves with my own eyes."),
    (:sign(:short_ledger), "It was in your own ledger."),
    (:sign(:your_question), "it was you who put it in my head!"),
  )

  // Mabel has had the story since before the week began, so she has something to tell.
  said = words(Game.new(1), :asked(:mabel, each(Belief.all), :names(source)))
  expect said.starts_with("Mabel: ") and said.ends_with("{ending}\"")
  for other in Person.all {
    expect said.contains(other.title) == (other == :mabel or source.person() == other)
  }
}

// They may well have been told, within her earshot, and have shrugged it off.
test "someone who never believed it doesn't claim that nobody told them" {
  expect answer_in_words(:unaware, :knows_nothing)
    == `Flo: "Short of sugar? I never thought so. Good drying weather, isn't it?"`
  expect answer_in_words(:set_right, :knows_nothing).starts_with(`Flo: "I never thought so,`)
}

// What began the talk that first reached each person, and how many tellings it took to get there.
// This works forward through the history, as the talk itself did.
fn what_reached(game: Game) -> Map<Person, (Source, Size)> {
  var reached = Map<Person, (Source, Size)>()
  for hearing in game.town.rumor.hearings {
    if reached.has(hearing.who) { continue }
    reached[hearing.who] = match hearing.source {
      :told_by(teller) => {
        (beginning, tellings) = reached.get(teller) else panic("{teller} had nothing to tell")
        (beginning, tellings + 1)
      }
      else => (hearing.source, 0)
    }
  }

  reached
}

// What this person is overheard to say of the sugar, without the words that lead up to it.
fn told_in_chat(game: Game, speaker: Person) -> Text {
  said = words(game, :overheard(Chat { speaker, listener: :ada, topic: :rumor, began: 0 }))
  said.cut_text("Don't spread it about, but ").1?.strip_suffix(".\"") else panic("not gossip")
}

table clue_to(beginning: Source) -> Str {
  :basket_of(_)         => "basket"
  :sign(:thin_shelves)  => "shelves"
  :sign(:short_ledger)  => "ledger"
  :sign(:your_question) => "question"
  else                  => "story"
}

test "in answers and in chats, everyone speaks of what reached them, and of nothing else" {
  set_time_limit(120s)
  var seen = Set<(Text, Size)>()
  games = List.filled_by(120, i => players.play_carelessly(i + 1))
    + Sign.all.flat_map(sign => List.filled_by(10, i => week_after_fright(i + 1, sign)))
    + List.filled_by(12, i => players.play(i + 1, :idle, week: Week { number: 2 + i % 3, left: 8 }))
  for game in games {
    story = stories.of_week(game.number, game.week().number)
    for person, (beginning, tellings) in what_reached(game) {
      source = game.town.rumor.first_hearing(person)?.source else panic("it reached them")
      told = told_in_chat(game, person)
      if beginning == :misreading {
        expect told == story.versions[min(tellings, 9)]
      } else {
        for clue in ["basket", "shelves", "ledger", "question"] {
          expect told.contains(clue) == (clue == clue_to(beginning))
        }

        for other in Person.all {
          expect told.contains(other.title) == (beginning == :basket_of(other))
        }

        // Only the witness speaks in the first person.
        expect told.words().any(word => word == "I" or word == "me") == (tellings == 0)
        if source is :told_by(teller) and tellings <= 3 {
          expect told != told_in_chat(game, teller)
        }
      }

      if source == :misreading { continue }
      seen.add((clue_to(beginning), tellings))
      for belief in [Belief.worried, :frantic, :reassured, :set_right] {
        answer = words(game, :asked(person, belief, :names(source)))
        expect answer.contains(told) == (tellings > 0)
        expect answer.contains("They say") == (tellings > 0 and belief.is_afraid)
        for version in story.versions {
          expect answer.contains(version) == (beginning == :misreading and version == told)
        }
      }
    }
  }

  for clue in ["basket", "shelves", "ledger", "question"] {
    for tellings in 0..=2 { expect seen.has((clue, tellings)) }
  }
}

test "nothing that leads up to a holdout's answer promises more than they know" {
  set_time_limit(120s)
  var seen = Set<Text>()
  games = List.filled_by(20, i => players.play_carelessly(i + 1))
    + Sign.all.flat_map(sign => List.filled_by(3, i => week_after_fright(i + 1, sign)))
  for game in games {
    for person in Person.all {
      source = game.town.rumor.first_hearing(person)?.source else continue
      if source == :misreading { continue }
      seen.add(if source is :told_by(_) { "told" } else { clue_to(source) })

      // These are the same for everyone, so they mustn't say that there was a teller.
      for_sack = words(game, :asked(person, :worried, :wants_sack))
      for_ledger = words(game, :asked(person, :worried, :wants_ledger))
      expect for_sack == says(person, "Come back with a full sack, and I'll tell you how I know.")
      expect not for_ledger.contains("who") and not for_ledger.contains("I'll")

      answer = words(game, :asked(person, :worried, :names(source)))
      has_a_name = Person.all.any(other => {
        answer.ends_with("from {other.title}.\"") or answer.ends_with("{other.title}'s basket.\"")
      })

      expect words(game, :will_talk(person)).contains("name") == has_a_name
    }
  }

  expect seen == Set.of(["told", "basket", "shelves", "ledger", "question"])
}

test "people say that they never worried only if they hadn't, and the words stay as they were said" {
  set_time_limit(120s)
  var seen = Set<(Belief, Bool)>()
  for number in 1..=30 {
    var game = Game.new(number), rng = random.new(number), said = List<Text>()
    while not game.is_over() {
      rumor = game.town.rumor
      players.take_careless_turn(edit game, edit rng)
      for event in game.journal[said.size..] {
        line = words(game, event)
        said.push(line)
        (:showed_ledger(person, _, _) | :asked(person, _, _)) = event else continue
        had_believed = rumor.hearings.any(hearing => hearing.who == person)
        if line.contains("I never thought so") { expect not had_believed }
        if not line.contains("Very neat.") { continue }
        ending = if had_believed { "I've stopped worrying" } else { "I wasn't worried" }
        expect line.ends_with("\"Very neat. {ending}, you know.\"")
        seen.add((rumor.belief(person), had_believed))
      }
    }

    expect game.journal.map(event => words(game, event)) == said
  }

  expect seen == Set.of([
    (Belief.unaware, false),
    (:reassured, true),
    (:set_right, false),
    (:set_right, true),
  ])
}

test "the grocer's opening words differ each week" {
  games = List.filled_by(4, i => Game.new(1, Week { number: i + 1, left: 8 }))
  expect Set.of(games.map(game => words(game, game.journal[0]))).size == 4
}
