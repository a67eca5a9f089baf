// The town, which goes about its business one tick at a time.
part forecast, gossip, messengers, proofs/forecast

import random { Rng }
import ./calendar { Time }
import ./errands { Errands }
import ./friendships { Friendships }
import ./month { Week, WeekNumber }
import ./people { Nature, Person, population }
import ./rumor { Belief, Hearing, Rumor, Sign, Source }
import ./streets { Cell }
import ./sugar { Bags, Sugar }

pub type Town {
  pub readonly now: Time,
  pub readonly rumor: Rumor,
  pub readonly errands: Errands,
  pub readonly sugar: Sugar,
  // What each person can be seen carrying home. These bags already count as in their pantry.
  baskets: [Bags; population],
  chats: List<Chat> = [],                  // the recent ones
  glances: Set<(Person, Person)> = Set(),  // who has looked into whose basket today
  rng: Rng,
}
  // There's always somebody who would name the original teller.
  claim @rumor.hearings.get(1) is some(second)
    and second.who != @rumor.original_teller
    and second.source == :told_by(@rumor.original_teller)
  // Whatever can be seen in a basket was really bought.
  claim every person: Person { @baskets[Int(person)] <= @sugar.pantry(person) }
  // A messenger has the retraction, and is taking it to a friend who hasn't.
  claim every person: Person {
    if @message_for(person) is some(friend) {
      @rumor.belief(person) == :set_right
        and @rumor.belief(friend) != :set_right
        and @rumor.friendships.joins(person, friend)
    }
  }
  // Only she sends a message, and by day it's carried until the friend is set right.
  claim every method except [send_message, tick, pass_night] { @keeps_messages(old self) }
  // When two friends begin a chat and one is set right, both then are.
  claim every method { @chats_share_retraction(old self) }
  // A pantry grows only at its owner's turn at the counter, which is their one turn of the day.
  claim every method except [serve] { @sold_only_at_turns(old self) }
  // The rumor's history is only added to.
  claim every method { @rumor.follows(old @rumor) }
  // Gossip moves nobody, so those who were found to be together still are.
  claim every method except [tick, take_turns, pass_night] {
    every person: Person { @position(person) == (old self).position(person) }
  }
  // Only hoarding changes what there is to spare, and nothing adds to it.
  claim every method except [serve, pass_night] { @keeps_spare_bags(old self) }
  // Left to itself, a calm town stays calm.
  claim every method except [frighten, serve, pass_night] { @stays_calm(old self) }
  // Only she calms people, so a mood that changes during a tick doesn't change back in it.
  claim every method except [calm] { @moods_move_on(old self) }
  // Neither the sack nor keeping people talking changes the forecast, unless it changes a mood.
  claim every pub method {
    if @keeps_moods(old self) { @expected_ending() == (old self).expected_ending() }
  }
  // Nothing keeps anyone from the shop.
  claim every method except [serve, pass_night] {
    if (old self).is_on_schedule() { @is_on_schedule() }
  }

// Everyone has been to the shop today and has sugar for tonight, or will still get there. This
// doesn't hold in the middle of a tick, so it's Game that claims it of every town.
pub spec fn Town.is_on_schedule(self) -> Bool {
  @shoppers_have_sugar() and every person: Person { @errands.walker(person).is_in_time(@now) }
}

spec fn Town.shoppers_have_sugar(self) -> Bool {
  @sugar.shelves == 0
    or every person: Person { not @has_shopped(person) or @sugar.pantry(person) > 0 }
}

// Whether the town could have come to this from that earlier state without her frightening anybody:
// the rumor's history was only added to, only hoarding cost spare bags, and calm lasted.
pub spec fn Town.unfolds_from(self, earlier: Town) -> Bool {
  @rumor.follows(earlier.rumor) and @keeps_spare_bags(earlier) and @stays_calm(earlier)
}

// What there is to spare hasn't risen, and has fallen only if somebody believed the rumor.
pub spec fn Town.keeps_spare_bags(self, earlier: Town) -> Bool {
  if @rumor.is_calm_since(earlier.rumor) {
    @bags_to_spare() == earlier.bags_to_spare()
  } else {
    @bags_to_spare() <= earlier.bags_to_spare()
  }
}

// If nobody believed the rumor then and there was sugar to spare, nobody has come to since.
pub spec fn Town.stays_calm(self, earlier: Town) -> Bool {
  if earlier.bags_to_spare() > 0 and every person: Person { not earlier.rumor.believes(person) } {
    @rumor.is_calm_since(earlier.rumor)
  }
}

spec fn Town.sold_only_at_turns(self, earlier: Town) -> Bool {
  every person: Person {
    if @sugar.pantry(person) > earlier.sugar.pantry(person) {
      not earlier.has_shopped(person) and @has_shopped(person)
    }
  }
}

pub type Ending = delivered | sold_out

// The same seed gives the same friendships in every week. The last to have heard the week's rumor
// is at the counter.
pub fn Town.new(seed: Int, week: Week = month.first_week) -> Town {
  claim result.is_on_schedule()
  claim result.sugar.week == week
  claim result.rumor.hearings.size == [6, 8, 9, 10][week.number - 1]
  claim result.sugar.shelves == week.left + 68 and result.sugar.in_pantries() == 0

  // A town that was calm from the start would last.
  claim result.bags_to_spare() == week.left + 4

  var rng = random.new(seed), circle = copy Person.all[..]
  rng.shuffle(edit circle)
  friendships = Friendships.around(circle, edit rng)

  proof permutation_distinct(circle, Person.all, person => person)
  chain = chain_along(circle, chain_start(seed, week.number), month.opening_believers(week.number))
  rumor = told_along(chain, friendships)

  // Each later week has luck of its own, so that its errands aren't those of week 1.
  if week.number > 1 { rng = random.stream(seed, week.number) }
  var errands = Errands.new(edit rng)
  errands.start_at_shop(chain[chain.size - 1])
  Town { now: 0, rumor, errands, sugar: Sugar.new(week), baskets: [0; population], rng }
}

// The original teller's place in the circle of friends. No two weeks have the same one.
fn chain_start(seed: Int, week_number: WeekNumber) -> Int {
  claim 0 <= result < population

  var places = List.filled_by(population, i => i), rng = random.stream(seed, 1)
  rng.shuffle(edit places[1..])
  places[week_number - 1]
}

fn chain_along(circle: [Person], start: Int, size: Int) -> List<Person> {
  proved require circle.size == population and circle.all_distinct(person => person)
  proved require 0 <= start < population and 0 <= size <= population

  claim result.size == size and result.all_distinct(person => person)
  claim every i in 0..size { result[i] == circle[(start + i) % population] }

  List.filled_by(size, i => circle[(start + i) % population])
}

// The rumor on Monday morning, when each of these friends has told the next.
fn told_along(chain: [Person], take friendships: Friendships) -> Rumor {
  proved require chain.size >= 2 and chain.all_distinct(person => person)
  proved require every i in 1..chain.size { friendships.joins(chain[i - 1], chain[i]) }

  claim result.original_teller == chain[0] and result.hearings.size == chain.size
  claim every i in 1..chain.size {
    result.hearings[i] == Hearing { who: chain[i], source: :told_by(chain[i - 1]), at: 0 }
  }

  var rumor = Rumor.new(friendships, chain[0])
  for i in 1..chain.size {
    invariant rumor.hearings.size == i and rumor.retractions.is_empty()
    invariant every j in 0..chain.size { rumor.believes(chain[j]) == (j < i) }
    invariant every j in 1..i {
      rumor.hearings[j] == Hearing { who: chain[j], source: :told_by(chain[j - 1]), at: 0 }
    }

    rumor.frighten(chain[i], :told_by(chain[i - 1]), 0)
  }

  rumor
}

pub fn Town.position(self, person: Person) -> Cell { @errands.walker(person).at }

spec fn Town.has_shopped(self, person: Person) -> Bool { @errands.walker(person).has_shopped() }

pub fn Town.people_near(self, cell: Cell, distance: Int) -> List<Person> {
  claim every person: Person {
    result.has(person) == streets.are_within(distance, cell, @position(person))
  }

  Person.all.filter(person => @position(person).distance(cell) <= distance)
}

pub fn Town.basket(self, person: Person) -> Bags { @baskets[Int(person)] }

pub fn Town.ending(self) -> Ending? {
  claim (result == :delivered) == (@now == calendar.delivery and @sugar.shelves > 0)
  claim (result == :sold_out) == (@sugar.shelves == 0)

  if @sugar.shelves == 0 {
    :sold_out
  } else if @now == calendar.delivery {
    :delivered
  } else {
    none
  }
}

// How many more bags the town would buy before Friday if everyone were calm.
fn Town.calm_demand(self) -> Int {
  @sugar.needed_for(calendar.shopping_days - calendar.day(@now))
}

// How many bags would be left on Friday if everyone were calm. Without any, the rumor is true.
pub fn Town.bags_to_spare(self) -> Int {
  claim result <= @sugar.shelves
  claim if @now == calendar.delivery { result == @sugar.shelves }

  @sugar.shelves - @calm_demand()
}

// Whether nobody believes the rumor, and it isn't true.
pub fn Town.is_calm(self) -> Bool { @rumor.believer_count() == 0 and @bags_to_spare() > 0 }

// Keeps someone standing still for the next few ticks.
pub fn Town.hold(edit self, person: Person, ticks: Int) { @errands.hold(person, @now + 1 + ticks) }

pub fn Town.frighten(edit self, who: Person, sign: Sign) {
  claim before Rumor.frighten(_, frightened, source, at) {
    frightened == who and source == :sign(sign) and at == old @now
  }

  @rumor.frighten(who, :sign(sign), @now)
}

pub fn Town.calm(edit self, who: Person) { @rumor.calm(who) }

pub fn Town.retract(edit self) { @rumor.retract(@now) }

pub fn Town.take_sack(edit self) -> Bool { @sugar.take_sack() }

pub fn Town.return_sack(edit self) { @sugar.return_sack() }

// Lets five minutes pass, unless the week has ended.
pub fn Town.tick(edit self) {
  proved require @is_on_schedule()

  claim @now == old @now + if (old self).ending() is none { 1 } else { 0 }
  claim if @sugar.is_sack_out { old @sugar.is_sack_out }

  // If nobody's mood changes, nor does the forecast. Night and day each have their own lemma.
  claim if @keeps_moods(old self) { @forecast() == (old self).forecast() } by {
    if @is_a_day_after(old self) {
      night_keeps_forecast(old self, self)
    } else if @now > old @now {
      sales_keep_forecast(old self, self)
    }
  }

  // By nightfall every household has shopped, and then each uses one bag.
  claim if @is_a_day_after(old self) {
    every person: Person {
      (old self).has_shopped(person) and @sugar.pantry(person) == (old @sugar).pantry(person) - 1
    }
  }

  // A message is carried until night falls, or the friend is set right, as they are once near.
  claim @is_a_day_after(old self) or @keeps_messages(old self)
  claim every person: Person {
    not @is_a_day_after(old self) or @message_for(person) is none
  }

  claim every person: Person { @now == old @now or @has_spoken_up(person) }

  // Nobody has two turns in a tick, and the shelves frighten only someone who is at the counter.
  claim Town.take_turns.calls.size <= 1
  claim before Town.maybe_frighten(_, who, source) {
    source != :sign(:thin_shelves) or has_come_to_counter(who)
  }

  if @ending() is not none { return }

  @now += 1
  if calendar.time_of_day(@now) == 0 { return @pass_night() }
  @take_turns()
  @deliver_messages()
  @gossip()
}

// Each person in turn moves on to the time that it now is, and may be served or get home.
fn Town.take_turns(edit self) {
  proved require calendar.time_of_day(@now) > 0 and @shoppers_have_sugar()
  proved require every person: Person { @errands.walker(person).is_in_time(@now - 1) }

  // `tick` is proved from these, without looking inside the loop.
  claim @is_on_schedule() and @sugar.used == old @sugar.used
  claim if @sugar.is_sack_out { old @sugar.is_sack_out }
  claim every person: Person { @buys_as_forecast(old self, person) }

  // Exactly those who come to the counter are served, and only once.
  claim before Town.serve(_, shopper) { has_come_to_counter(shopper) }
  claim after Errands.advance(_, person) returned some(:at_counter) {
    Town.serve(shopper: person) called
  }

  claim before Town.serve(_, served) { Town.serve(shopper: served) never called }

  for at, person in Person.all {
    // The claims above and those on Town hold after each turn, and not only the last.
    invariant @unfolds_from(old self) and @keeps_messages(old self) and @moods_move_on(old self)
    invariant @shoppers_have_sugar() and @sugar.used == old @sugar.used
    invariant every other: Person { @buys_as_forecast(old self, other) }

    // Those who haven't had their turn are still a tick behind.
    invariant every other: Person {
      @errands.walker(other).is_in_time(if Int(other) < at { @now } else { @now - 1 })
    }

    // Each sale so far was at a turn in this tick, and no turn is taken twice.
    invariant @sold_only_at_turns(old self)
    invariant every other: Person { not (old self).has_shopped(other) or @has_shopped(other) }

    match @errands.advance(person, @now, @rumor.friendships, edit @rng) {
      some(:at_counter) => {
        @eye_shelves(person)
        @serve(person)
      }
      some(:at_home) => @baskets[Int(person)] = 0
      none => {}
    }
  }
}

spec fn Town.is_a_day_after(self, earlier: Town) -> Bool {
  calendar.day(@now) > calendar.day(earlier.now)
}

spec fn has_come_to_counter(shopper: Person) -> Bool {
  last Errands.advance(_, person) returned some(:at_counter) and person == shopper
}

fn Town.pass_night(edit self) {
  @sugar.return_sack()
  @sugar.use_overnight()
  @baskets = [0; population]
  @chats.clear()
  @glances.clear()
  @errands = Errands.new(edit @rng)
}

// A household uses a bag a day, and that's all that a calm shopper buys for.
fn bags_wanted(belief: Belief, pantry: Bags) -> Bags {
  // Only believers hoard, and nobody chooses to go without.
  claim (result > 1) == belief.is_afraid
  claim pantry + result >= 1
  claim belief.is_afraid or pantry == 0 or result == 0

  match belief {
    :worried => 2
    :frantic => 4
    :unaware | :reassured | :set_right => if pantry == 0 { 1 } else { 0 }
  }
}

fn Town.serve(edit self, shopper: Person) {
  // The sale depends on the shopper's own belief and pantry, and on what there is to sell.
  spec had = (old @sugar).pantry(shopper)
  claim @sugar.pantry(shopper) - had == min(old @sugar.shelves, match @rumor.belief(shopper) {
    :frantic => 4
    :worried => 2
    :unaware | :reassured | :set_right => if had == 0 { 1 } else { 0 }
  })

  claim every other: Person {
    other == shopper or @sugar.pantry(other) == (old @sugar).pantry(other)
  }

  claim @rumor == old @rumor
  claim if @sugar.is_sack_out { old @sugar.is_sack_out }
  claim if @now < calendar.delivery {
    spec lost = (old self).bags_to_spare() - @bags_to_spare()
    lost == 0 or (lost > 0 and @rumor.believes(shopper))
  }

  claim @basket(shopper) == old @sugar.shelves - @sugar.shelves

  bags = min(bags_wanted(@rumor.belief(shopper), @sugar.pantry(shopper)), @sugar.shelves)
  @sugar.sell(shopper, bags)
  @baskets[Int(shopper)] = bags
}
