test "the week begins with six believers, and one of them at the shop" (seed: Int) {
  town = Town.new(seed)
  believers = Person.all.filter(person => town.rumor.believes(person))
  expect believers.size == 6 and believers.has(town.rumor.original_teller)
  expect believers.count(person => town.position(person).distance(streets.shop_door) == 1) == 1
}

test "each morning finds everyone at home" {
  var town = Town.new(1)
  for _ in 0..calendar.ticks_per_day { town.tick() }
  expect Person.all.all(person => town.position(person) == streets.doorstep(person))
}

fn Town.run_to_end(edit self) {
  while @ending() is none { @tick() }
}

// Fear moves a step at a time, and there are two steps between calm and frantic.
const steps_of_fear = 2

fn Town.calm_everyone(edit self) {
  for person in Person.all {
    for _ in 0..steps_of_fear { @calm(person) }
  }
}

fn Town.make_everyone_frantic(edit self) {
  for person in Person.all {
    for _ in 0..steps_of_fear { @frighten(person, :short_ledger) }
  }
}

// Town 1 as this day begins, with everybody calm since Monday and only `spare` bags to spare. Just
// `shoppers` households have any more to buy this week, and `at_counter` of those are about to be
// served. They're the most easily frightened, so a town that didn't stay calm would show it.
pub fn calm_morning(day: Int, spare: Int, shoppers: Int, at_counter: Int) -> Town {
  require at_counter <= shoppers < population

  var town = Town.new(1)
  town.calm_everyone()
  while calendar.day(town.now) < day { town.tick() }

  queue = Person.all.sorted_by(person => -fright_chance(town.rumor.belief(person), person.nature))
  for person in queue[..at_counter] { town.errands.start_at_shop(person) }
  for person in queue[shoppers..] { town.sugar.sell(person, calendar.shopping_days - day) }
  hoarder = queue[shoppers]
  town.sugar.sell(hoarder, town.bags_to_spare() - spare)
  town
}

test "the first customer buys double, and carries it home" {
  var town = Town.new(1)
  town.tick()
  customer = Person.all.first_where(person => town.basket(person) > 0) else panic("no customer")
  expect town.basket(customer) == 2 and town.sugar.pantry(customer) == 2
  while town.basket(customer) > 0 { town.tick() }
  expect streets.Place.home(customer).spots().has(town.position(customer))
  expect town.sugar.pantry(customer) == 2
}

test "the shelves last if nobody believes the rumor" (seed: Int) {
  var town = Town.new(seed)
  town.calm_everyone()
  expect town.calm_demand() == 64
  town.run_to_end()
  expect town.ending() == :delivered and town.sugar.used == 64 and town.sugar.in_pantries() == 0
}

// Spreads the retraction at once, so that nobody can take fright again.
fn Town.set_everyone_right(edit self) {
  @retract()
  while Person.all.any(person => @rumor.belief(person) != :set_right) {
    for from in Person.all {
      for who in Person.all { @rumor.pass_retraction(from, who, @now) }
    }
  }
}

test "at any time, the bags to spare are what a town that calmed down then has left on Friday" {
  var figures = Set<Int>()
  for seed in 1..=4 {
    var town = Town.new(seed)
    while town.ending() is none {
      var calmed = copy town
      calmed.set_everyone_right()
      calmed.run_to_end()
      expect calmed.sugar.shelves == max(town.bags_to_spare(), 0)
      expect (calmed.ending() == :delivered) == (town.bags_to_spare() > 0)
      figures.add(town.bags_to_spare())
      for _ in 0..17 { town.tick() }
    }
  }

  expect figures.any(spare => 0 < spare < 12) and figures.any(spare => spare < 0)
}

test "a panic empties the shelves, and then time stops" {
  var town = Town.new(1)
  town.make_everyone_frantic()
  town.run_to_end()
  expect town.ending() == :sold_out and calendar.day_name_at(town.now) == "Tuesday"
  end = town.now
  town.tick()
  expect town.now == end
}

// What Bert buys with this many bags at home, after this many frights. Ada's panic is hers alone.
fn bought_by_bert(frights: Int, pantry: Bags) -> Int {
  var town = Town.new(1)
  town.rumor.calm(:bert)
  for _ in 0..2 { town.frighten(:ada, :short_ledger) }
  for _ in 0..frights { town.frighten(:bert, :short_ledger) }
  town.sugar.sell(:bert, pantry)
  town.serve(:bert)
  town.sugar.pantry(:bert) - pantry
}

test bought_by_bert {
  0, 0 => 1
  0, 1 => 0
  1, 0 => 2
  1, 9 => 2
  2, 0 => 4
  2, 9 => 4
  3, 0 => 4
}

test "the last customer gets only what's left" {
  var town = Town.new(1)
  town.sugar.sell(:ada, town.sugar.shelves - 1)
  town.rumor.frighten(:bert, :sign(:short_ledger), 0)
  town.serve(:bert)
  expect town.sugar.pantry(:bert) == 1 and town.ending() == :sold_out
}

// Does one of the things that the player can do to a town, to anybody at all.
fn Town.meddle(edit self, edit rng: Rng) {
  person = Person.all[rng.below(population)]
  match rng.below(12) {
    0..=3 => @calm(person)
    4 | 5 => @hold(person, rng.below(calendar.ticks_per_day))
    6 => @frighten(person, if rng.chance(0.5) { :your_question } else { :short_ledger })
    7 | 8 => _ = @take_sack()
    9 => @return_sack()
    else => if rng.chance(0.05) { @retract() }
  }
}

table fear_of(belief: Belief) -> Int {
  :frantic => 2
  :worried => 1
  else     => 0
}

fn Town.was_served(self, person: Person, before: Town) -> Bool {
  before.errands.walker(person).destination == :shop
    and @errands.walker(person).destination != :shop
}

// Works out from the town before and after a tick all that could have frightened someone in it.
fn Town.possible_sources(self, who: Person, before: Town) -> List<Source> {
  if before.rumor.believer_count() == 0 and before.bags_to_spare() > 0 { return [] }
  var sources = List<Source>()
  for other in Person.all {
    if other == who or @position(other).distance(@position(who)) > 2 { continue }
    has_spoken = @chats.has(Chat { speaker: other, listener: who, topic: :rumor, began: @now })
    if has_spoken and @rumor.believes(other) { sources.push(:told_by(other)) }
    is_first_look = not before.glances.has((who, other))
    if is_first_look and @basket(other) > 1 { sources.push(:basket_of(other)) }
  }

  left = @left_for(who, before)
  on_show = if before.sugar.is_sack_out and left > 6 { left - 6 } else { left }
  if @was_served(who, before) and on_show < [32, 24, 16, 8][calendar.day(@now)] {
    sources.push(:sign(:thin_shelves))
  }

  sources
}

// What the shop had at this person's turn in the tick, after those who were ahead of them.
fn Town.left_for(self, shopper: Person, before: Town) -> Int {
  ahead = Person.all[..Int(shopper)]
  before.sugar.shelves - ahead.sum(other => @sugar.pantry(other) - before.sugar.pantry(other))
}

fn Town.check_frights(self, before: Town) {
  for hearing in @rumor.hearings[before.rumor.hearings.size..] {
    expect hearing.at == @now and @possible_sources(hearing.who, before).has(hearing.source)
  }

  for person in Person.all {
    steps = fear_of(@rumor.belief(person)) - fear_of(before.rumor.belief(person))
    expect steps <= 0 or steps <= @possible_sources(person, before).size
  }
}

fn Town.check_sale(self, shopper: Person, before: Town) {
  expect streets.Place.shop.spots().has(@position(shopper))
  had = before.sugar.pantry(shopper)
  wanted = [if had == 0 { 1 } else { 0 }, 2, 4].map(bags => min(bags, @left_for(shopper, before)))
  fear = fear_of(before.rumor.belief(shopper))

  // The shelves themselves may have frightened them one step further.
  saw_thin_shelves = @possible_sources(shopper, before).has(:sign(:thin_shelves))
  bought = @sugar.pantry(shopper) - had
  expect bought == wanted[fear] or (saw_thin_shelves and bought == wanted[min(fear + 1, 2)])
}

test "whatever she does, each fright has a source in reach, and each household shops once a day" (
  seed: Int,
  week: Week,
) {
  set_time_limit(120s)
  var town = Town.new(seed, week), rng = random.new(seed), shoppers = Set<Person>()
  used = 68 * (week.number - 1) + 8 - week.left
  meddling = each(0.0, 0.5)
  loop {
    if rng.chance(meddling) { town.meddle(edit rng) }
    before = copy town
    town.tick()
    town.check_frights(before)
    if calendar.day(town.now) > calendar.day(before.now) {
      expect shoppers.size == 16 and town.sugar.used == used + 16 * calendar.day(town.now)
      shoppers.clear()
    } else {
      for person in Person.all {
        if town.was_served(person, before) {
          expect not shoppers.has(person)
          shoppers.add(person)
          town.check_sale(person, before)
        } else {
          expect town.sugar.pantry(person) == before.sugar.pantry(person)
        }
      }
    }

    if town.ending() is not none { break }
  }
}

test "the shelves last if nobody believes the rumor, even with the sack out and people held up" (
  seed: Int,
) {
  set_time_limit(120s)
  var town = Town.new(seed), rng = random.new(seed)
  town.set_everyone_right()
  while town.ending() is none {
    town.meddle(edit rng)
    town.tick()
    expect town.bags_to_spare() == 12
  }

  expect town.ending() == :delivered and town.sugar.shelves == 12
}

test "baskets and shelves frighten people unless nobody believes it and there's sugar to spare" {
  set_time_limit(120s)
  var by_basket = Set<(Int, Int)>(), by_shelves = Set<(Int, Int)>()
  for seed in 1..=40 {
    var town = Town.new(seed), rng = random.new(seed)
    while town.ending() is none {
      // What would happen next if everyone calmed down now, or everyone but Ada?
      var tried = copy town
      tried.calm_everyone()
      if rng.chance(0.5) { tried.frighten(:ada, :your_question) }
      if rng.chance(0.5) { _ = tried.take_sack() }
      situation = (tried.rumor.believer_count(), tried.bags_to_spare().clamp(-1, 2))
      tried.tick()
      for hearing in tried.rumor.hearings[town.rumor.hearings.size..] {
        if hearing.source is :basket_of(_) { by_basket.add(situation) }
        if hearing.source == :sign(:thin_shelves) { by_shelves.add(situation) }
      }

      town.tick()
    }
  }

  expected = Set.of([(0, -1), (0, 0), (1, -1), (1, 0), (1, 1), (1, 2)])
  expect by_basket == expected and by_shelves == expected
}

test "left alone, the rumor spreads by word and by basket, and makes itself true" {
  var told = 0, glanced = 0
  for seed in 1..=20 {
    var town = Town.new(seed)
    town.run_to_end()
    expect town.ending() == :sold_out
    later = town.rumor.hearings.filter(hearing => hearing.at > 0)
    told += later.count(hearing => hearing.source is :told_by(_))
    glanced += later.count(hearing => hearing.source is :basket_of(_))
  }

  expect told >= 40 and glanced >= 40
}

test "the retraction passes only between people who meet, and reaches most of the town" {
  for seed in 1..=20 {
    var town = Town.new(seed)
    town.retract()
    while town.ending() is none {
      known = town.rumor.retractions.size
      town.tick()
      for retraction in town.rumor.retractions[known..] {
        friend = retraction.from else panic("only the first retraction is from nobody")
        expect town.position(friend).distance(town.position(retraction.who)) <= 2
      }
    }

    expect town.rumor.retractions.size > population / 2
  }
}

test "no chat leaves just one of two friends set right, and people rest between chats" (
  seed: Int,
  week: Week,
) {
  set_time_limit(120s)
  var town = Town.new(seed, week), rng = random.new(seed), last_chat = Map<Person, Time>()
  town.retract()
  while town.ending() is none {
    if rng.chance(0.3) { town.meddle(edit rng) }
    known = town.rumor.retractions.size
    town.tick()
    if calendar.time_of_day(town.now) == 0 { last_chat.clear() }

    var tellings = List<rumor.Retraction>()
    for chat in town.chats.filter(chat => chat.began == town.now) {
      pair = [chat.speaker, chat.listener]
      expect pair.count(person => town.rumor.belief(person) == :set_right) != 1
      for person in pair {
        if last_chat.get(person) is some(began) { expect town.now - began >= 12 }
        last_chat[person] = town.now
      }

      if chat.topic == :retraction {
        tellings.push(rumor.Retraction { who: chat.listener, from: chat.speaker, at: town.now })
      }
    }

    // The news and the map go by the chats, and the family tree by the records.
    expect tellings == town.rumor.retractions[known..]
  }
}

// Runs the real town to the end of the week. After each tick everyone has their old mood back, and
// the result is none if that's too late, because somebody took fright at the counter.
fn Town.end_with_moods_kept(self) -> Forecast? {
  var town = copy self
  while town.ending() is none {
    before = copy town
    town.tick()
    if Person.all.any(person => {
      town.was_served(person, before) and town.rumor.belief(person) != @rumor.belief(person)
    }) {
      return none
    }

    town.rumor = @rumor
  }

  if town.ending() == :sold_out { return :sold_out_on(calendar.day(town.now)) }
  :left_on_friday(town.sugar.shelves)
}

test "whatever she has done, the forecast is how the week ends if nobody's mood changes" {
  set_time_limit(120s)
  var outcomes = Set<Forecast>()
  for seed in 1..=16 {
    var town = Town.new(seed, Week { number: 1 + (seed - 1) / 4, left: 8 }), rng = random.new(seed)
    while town.ending() is none {
      if town.end_with_moods_kept() is some(outcome) {
        expect town.forecast() == outcome
        outcomes.add(outcome)
      }

      for _ in 0..29 {
        if rng.chance(F64(seed % 4) / 3.0) { town.meddle(edit rng) }
        town.tick()
      }
    }
  }

  expect outcomes.has(:sold_out_on(2)) and outcomes.has(:sold_out_on(3))
  expect outcomes.count(outcome => outcome is :left_on_friday(_)) >= 5
}

test "a frantic town is forecast to sell out on the day that its last bag goes" {
  (left, day) = each((1, 0), (64, 0), (65, 1))
  var town = Town.new(1)
  town.make_everyone_frantic()
  town.sugar.sell(:ada, 76 - left)
  expect town.forecast() == :sold_out_on(day) and town.end_with_moods_kept() == :sold_out_on(day)
}

test "a calm town lasts any week, even one with fewer to spare than the sack holds" (
  seed: Int,
  week: Week,
) {
  set_time_limit(120s)
  var town = Town.new(seed, week), rng = random.new(seed)
  town.set_everyone_right()
  while town.ending() is none {
    town.meddle(edit rng)
    town.tick()
    expect town.forecast() == :left_on_friday(week.left + 4)
  }

  expect town.ending() == :delivered and town.sugar.shelves == week.left + 4
}

test "each week opens with a longer chain of worried friends, which ends at the counter" (
  seed: Int,
  week: Week,
) {
  town = Town.new(seed, week)
  chain = town.rumor.hearings.map(hearing => hearing.who)
  expect chain.size == [6, 8, 9, 10][week.number - 1] and Set.of(chain).size == chain.size
  expect chain[0] == town.rumor.original_teller
  for i in 1..chain.size {
    expect town.rumor.hearings[i]
      == Hearing { who: chain[i], source: :told_by(chain[i - 1]), at: 0 }
  }

  for person in Person.all {
    expect town.rumor.belief(person) == if chain.has(person) { :worried } else { :unaware }
    expect streets.Place.shop.spots().has(town.position(person)) == (chain.last() == person)
  }
}

test "a month keeps its friendships, and has four different original tellers" (
  seed: Int,
  left: Int,
) {
  first = Town.new(seed)
  var tellers = Set.of([first.rumor.original_teller])
  for number in 2..=4 {
    town = Town.new(seed, Week { number, left: 1 + left.floor_mod(12) })
    expect town.rumor.friendships == first.rumor.friendships
    tellers.add(town.rumor.original_teller)
  }

  expect tellers.size == 4
}
