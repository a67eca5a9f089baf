test "the week begins with six believers, and one of them at the shop" (seed: Int) {
  town = Town.new(seed)
  believers = Person.all.filter(person => town.rumor.believes(person))
  expect believers.size == 6 and believers.has(town.rumor.original_teller)
  expect believers.count(person => town.position(person).distance(streets.shop_door) == 1) == 1
}

test "each morning finds everyone at home" {
  var town = Town.new(1)
  for _ in 0..calendar.ticks_per_day { town.tick() }
  expect Person.all.all(person => town.position(person) == streets.doorstep(person))
}

fn Town.run_to_end(edit self) {
  while @ending() is none { @tick() }
}

test "the first customer buys double, and carries it home" {
  var town = Town.new(1)
  town.tick()
  customer = Person.all.first_where(person => town.basket(person) > 0) else panic("no customer")
  expect town.basket(customer) == 2 and town.sugar.pantry(customer) == 2
  while town.basket(customer) > 0 { town.tick() }
  expect streets.Place.home(customer).spots().has(town.position(customer))
  expect town.sugar.pantry(customer) == 2
}

test "the shelves last if nobody believes the rumor" (seed: Int) {
  var town = Town.new(seed)
  for person in Person.all { town.rumor.calm(person) }
  expect town.calm_demand() == 64
  town.run_to_end()
  expect town.ending() == :delivered and town.sugar.used == 64 and town.sugar.in_pantries() == 0
}

// Spreads the retraction at once, so that nobody can take fright again.
fn Town.set_everyone_right(edit self) {
  @retract()
  while Person.all.any(person => @rumor.belief(person) != :set_right) {
    for from in Person.all {
      for who in Person.all { @rumor.pass_retraction(from, who, @now) }
    }
  }
}

test "at any time, the bags to spare are what a town that calmed down then has left on Friday" {
  var figures = Set<Int>()
  for seed in 1..=4 {
    var town = Town.new(seed)
    while town.ending() is none {
      var calmed = copy town
      calmed.set_everyone_right()
      calmed.run_to_end()
      expect calmed.sugar.shelves == max(town.bags_to_spare(), 0)
      expect (calmed.ending() == :delivered) == (town.bags_to_spare() > 0)
      figures.add(town.bags_to_spare())
      for _ in 0..17 { town.tick() }
    }
  }

  expect figures.any(spare => 0 < spare < 12) and figures.any(spare => spare < 0)
}

test "a panic empties the shelves, and then time stops" {
  var town = Town.new(1)
  for person in Person.all[..] + Person.all { town.rumor.frighten(person, :sign(:short_ledger), 0) }
  town.run_to_end()
  expect town.ending() == :sold_out and calendar.day_name(town.now) == "Tuesday"
  end = town.now
  town.tick()
  expect town.now == end
}

// What Bert buys with this many bags at home, after this many frights. Ada's panic is hers alone.
fn bought_by_bert(frights: Int, pantry: Bags) -> Int {
  var town = Town.new(1)
  town.rumor.calm(:bert)
  for _ in 0..2 { town.frighten(:ada, :short_ledger) }
  for _ in 0..frights { town.frighten(:bert, :short_ledger) }
  town.sugar.sell(:bert, pantry)
  town.serve(:bert)
  town.sugar.pantry(:bert) - pantry
}

test bought_by_bert {
  0, 0 => 1
  0, 1 => 0
  1, 0 => 2
  1, 9 => 2
  2, 0 => 4
  2, 9 => 4
  3, 0 => 4
}

test "the last customer gets only what's left" {
  var town = Town.new(1)
  town.sugar.sell(:ada, town.sugar.shelves - 1)
  town.rumor.frighten(:bert, :sign(:short_ledger), 0)
  town.serve(:bert)
  expect town.sugar.pantry(:bert) == 1 and town.ending() == :sold_out
}

test "everyone who comes to believe was within reach of a real source" (seed: Int) {
  var town = Town.new(seed)
  while town.ending() is none {
    before = copy town
    town.tick()
    for hearing in town.rumor.hearings[before.rumor.hearings.size..] {
      at = town.position(hearing.who)
      expect hearing.at == town.now
      match hearing.source {
        :told_by(teller) => expect town.position(teller).distance(at) <= 2
        :basket_of(owner) =>
          expect town.position(owner).distance(at) <= 2 and town.basket(owner) > 1
        :sign(:thin_shelves) => {
          expect streets.Place.shop.spots().has(at)
          expect town.sugar.shelves < [32, 24, 16, 8][calendar.day(town.now)]
        }
        else => panic("{hearing.source} can't happen unless the player takes a hand")
      }
    }
  }
}

test "left alone, the rumor spreads by word and by basket, and makes itself true" {
  var told = 0, glanced = 0
  for seed in 1..=20 {
    var town = Town.new(seed)
    town.run_to_end()
    expect town.ending() == :sold_out
    later = town.rumor.hearings.filter(hearing => hearing.at > 0)
    told += later.count(hearing => hearing.source is :told_by(_))
    glanced += later.count(hearing => hearing.source is :basket_of(_))
  }

  expect told >= 40 and glanced >= 40
}

test "the retraction passes only between people who meet, and reaches most of the town" {
  for seed in 1..=20 {
    var town = Town.new(seed)
    town.retract()
    while town.ending() is none {
      known = town.rumor.retractions.size
      town.tick()
      for retraction in town.rumor.retractions[known..] {
        friend = retraction.from else panic("only the first retraction is from nobody")
        expect town.position(friend).distance(town.position(retraction.who)) <= 2
      }
    }

    expect town.rumor.retractions.size > population / 2
  }
}
