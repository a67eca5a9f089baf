// Simple players, which check that the game can be won, and that winning takes some work. They go
// by what the screen shows, with two exceptions: `is_unmoved` looks up who the original teller is,
// and `play_with_messengers` who has already been sent.
import random { Rng }
import ./game { Game }
import ./month { Week }
import ./people { Person }
import ./streets { Cell, Direction }

pub type Strategy =
  | idle
  | soothe  // uses the ledger and the sack, and never asks who began it
  | trace   // gets the retraction, and then waits
  | trace_and_soothe

// Has `turn` play a week to its end, or if `stops_when_calm`, until nobody believes the rumor.
fn play_by_turns(
  number: Int,
  week: Week,
  turn: fn(edit Game, edit Rng),
  stops_when_calm: Bool = false,
) -> Game {
  var game = Game.new(number, week), rng = random.new(number)
  while not game.is_over() {
    if stops_when_calm and game.town.rumor.believer_count() == 0 { break }
    turn(edit game, edit rng)
  }

  game
}

pub fn play(
  number: Int,
  strategy: Strategy,
  dithering: F64 = 0.0,
  week: Week = month.first_week,
) -> Game {
  play_by_turns(number, week, (edit game, edit rng) => {
    take_turn(edit game, dither(strategy, dithering, edit rng))
  })
}

// Plays well until nobody believes the rumor, or the game is over.
pub fn play_until_calm(number: Int) -> Game {
  play_by_turns(
    number,
    month.first_week,
    (edit game, edit _rng) => take_turn(edit game, :trace_and_soothe),
    stops_when_calm: true,
  )
}

// `dithering` is the share of turns that are wasted, as a person would waste some.
fn dither(strategy: Strategy, dithering: F64, edit rng: Rng) -> Strategy {
  if rng.chance(dithering) { :idle } else { strategy }
}

pub fn take_turn(edit game: Game, strategy: Strategy) {
  if strategy is :trace | :trace_and_soothe and not game.town.rumor.is_retracted() {
    follow_trail(edit game)
  } else if strategy is :soothe | :trace_and_soothe {
    soothe(edit game)
  } else {
    game.wait(1)
  }
}

pub fn play_carelessly(number: Int) -> Game {
  play_by_turns(number, month.first_week, take_careless_turn)
}

// Plays in earnest half of the time, and otherwise tries anything on whoever is near.
pub fn take_careless_turn(edit game: Game, edit rng: Rng) {
  if rng.chance(0.5) { return take_turn(edit game, :trace_and_soothe) }
  person = rng.choice(game.nearby()) else return game.walk(Direction.all[rng.below(4)])
  match rng.below(3) {
    0 => game.ask(person)
    1 => game.show_ledger(person)
    else => game.shift_sack()
  }
}

// Asks every believer once, and the original teller again once they're named, so leads pile up.
pub fn take_inquisitive_turn(edit game: Game) {
  unasked = believers(game).filter(person => {
    answer = game.note(person).answer
    answer is none or (answer == :evades and game.named_by(person) is not none)
  })

  person = nearest(game, unasked) else return game.wait(1)
  if game.nearby().has(person) { return game.ask(person) }
  head_for(edit game, game.town.position(person))
}

fn follow_trail(edit game: Game) {
  unasked = believers(game).filter(person => game.note(person).answer is none)
  person = nearest(game, game.leads()) else nearest(game, unasked) else return game.wait(1)
  note = game.note(person)
  needs_sack = note.answer == :wants_sack and game.is_holding_out(person)
  needs_ledger = note.answer == :confesses or (game.is_holding_out(person) and not needs_sack)
  if (needs_sack and not game.has_sack()) or (needs_ledger and game.has_sack()) {
    return shift_sack(edit game)
  }

  if needs_sack or not game.nearby().has(person) {
    return head_for(edit game, game.town.position(person))
  }

  if needs_ledger { game.show_ledger(person) } else { game.ask(person) }
}

// Lets time pass if there's too little sugar to fill it.
fn shift_sack(edit game: Game) {
  if not game.is_at_shop() { return head_for(edit game, streets.shop_door) }
  game.shift_sack()
  if game.journal.last() is some(:refused(_)) { game.wait(1) }
}

// Carries the sack while it would do more good than the ledger.
fn soothe(edit game: Game) {
  calmable = believers(game).filter(person => not is_unmoved(game, person))
  for_sack = calmable.filter(person => not game.note(person).was_calmed_by_sack)
  for_ledger = calmable.filter(person => {
    person.nature != :stubborn and not game.note(person).was_calmed_by_ledger
  })

  wants_sack = if game.has_sack() {
    for_sack.size > 0
  } else {
    for_sack.size > for_ledger.size and (game.is_at_shop() or for_ledger.is_empty())
  }

  if wants_sack != game.has_sack() { return shift_sack(edit game) }
  person = nearest(game, if wants_sack { for_sack } else { for_ledger }) else return game.wait(1)
  if not wants_sack and game.nearby().has(person) { return game.show_ledger(person) }
  head_for(edit game, game.town.position(person))
}

// Whether the original teller has already shrugged off a try at calming them.
fn is_unmoved(game: Game, person: Person) -> Bool {
  note = game.note(person)
  person == game.town.rumor.original_teller and (note.has_seen_ledger or note.has_seen_sack)
}

fn believers(game: Game) -> List<Person> {
  Person.all.filter(person => game.town.rumor.believes(person))
}

fn nearest(game: Game, people: [Person]) -> Person? {
  people.min_by(person => game.town.position(person).distance(game.at))
}

fn head_for(edit game: Game, goal: Cell) {
  if streets.route(game.at, goal).first() is some(step) { game.walk(step) } else { game.wait(1) }
}

// A person wastes about this share of their turns.
const human_dithering = 0.4

fn wins_in_50(strategy: Strategy, dithering: F64, week: Week = month.first_week) -> Int {
  List
    .filled_by(50, i => play(i + 1, strategy, dithering, week).town.ending())
    .count(end => end == :delivered)
}

test "doing nothing always loses" { expect wins_in_50(:idle, 0.0) == 0 }

test "brisk, thorough play nearly always wins" { expect wins_in_50(:trace_and_soothe, 0.0) >= 45 }

test "at a person's pace, it usually takes both the retraction and some soothing" {
  set_time_limit(120s)
  expect wins_in_50(:trace_and_soothe, human_dithering) >= 30
  expect wins_in_50(:trace, human_dithering) < 30
  expect wins_in_50(:soothe, human_dithering) < 25
}

test "with the same bags, each week is harder than the last, though brisk play mostly wins it" {
  set_time_limit(120s)
  weeks = List.filled_by(4, i => Week { number: i + 1, left: 8 })
  wins = weeks.map(week => wins_in_50(:trace_and_soothe, human_dithering, week))
  expect wins[0] > wins[1] > wins[2] > wins[3]
  for week in weeks[1..] {
    expect wins_in_50(:trace_and_soothe, 0.0, week) >= 30 and wins_in_50(:idle, 0.0, week) == 0
  }
}

// Boils down where everybody stood, what they believed and what was sold, after each turn of a
// week, or each before the retraction.
fn fingerprint(
  number: Int,
  week_number: month.WeekNumber,
  ends_at_retraction: Bool = false,
) -> Int {
  var game = Game.new(number, Week { number: week_number, left: 8 }), rng = random.new(number)
  var digest = 0
  while not game.is_over() {
    take_careless_turn(edit game, edit rng)
    town = game.town
    if ends_at_retraction and town.rumor.is_retracted() { break }
    for person in Person.all {
      Cell { x, y } = town.position(person)
      for figure in [town.now, x, y, Int(town.rumor.belief(person)), town.sugar.pantry(person)] {
        digest = (digest * 1009 + figure) % 1_000_000_007
      }
    }
  }

  digest
}

// Record these again whenever the town is meant to behave differently.
test "each of a hundred weeks plays as it was recorded" {
  set_time_limit(120s)
  (week_number, recorded) =
    each((1, 10796695699), (2, 10755549062), (3, 14035175581), (4, 13572285679))
  expect List.filled_by(25, i => fingerprint(i + 1, week_number)).sum() == recorded
}

// A change to how the retraction travels mustn't change these.
test "until the original teller takes it back, each week plays as it always has" {
  set_time_limit(120s)
  (week_number, recorded) =
    each((1, 11524932160), (2, 13173072207), (3, 12496189611), (4, 12000183265))
  digests = List.filled_by(25, i => fingerprint(i + 1, week_number, ends_at_retraction: true))
  expect digests.sum() == recorded
}

// Plays well, and sends off anybody within reach who is set right and hasn't been sent already.
fn play_with_messengers(number: Int, week: Week) -> Game {
  play_by_turns(number, week, (edit game, edit rng) => {
    for person in game.nearby() {
      if game.town.errands.walker(person).message_for is none { game.pass_it_on(person) }
    }

    take_turn(edit game, dither(:trace_and_soothe, human_dithering, edit rng))
  })
}

test "passing it on wins more of the last week, and keeps to the friendships" {
  set_time_limit(120s)
  week = Week { number: 4, left: 8 }
  games = List.filled_by(50, i => play_with_messengers(i + 1, week))
  wins = games.count(game => game.town.ending() == :delivered)
  expect wins > wins_in_50(:trace_and_soothe, human_dithering, week)
  for game in games {
    rumor = game.town.rumor
    for retraction in rumor.retractions {
      friend = retraction.from else continue
      expect rumor.friendships.joins(friend, retraction.who)
    }
  }
}
