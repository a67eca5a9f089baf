// Where the townspeople go on their everyday errands. Each of them visits the grocer's once a day
// and carries the shopping home, and spends the rest of the day at meeting places or looking for
// friends. Someone who has a message to carry puts off all of that but the grocer's.
import random { Rng }
import ./calendar { Time }
import ./friendships { Friendships }
import ./people { Person, population }
import ./streets { Cell, Direction, Place }

// Everyone sets off for the shop within this many ticks of morning, to arrive before it closes.
const latest_shopping = 6 * calendar.ticks_per_hour

type ShoppingTime = Int where 0 <= it < latest_shopping

// How many ticks a person stays at a place.
const shortest_stay = 10
const longest_stay = 28

// Townspeople dawdle for one tick in this many, so that the player can catch up with them.
const dawdle_period = 4

pub type Walker {
  pub readonly at: Cell,
  pub readonly destination: Place,
  goal: Cell,                   // their spot at that place
  steps: List<Direction> = [],  // the next one is last
  ticks_to_stay: Int,
  shopping_time: ShoppingTime?,  // none once they've been to the shop today
  held_until: Int = 0,
  pub readonly message_for: Person? = none,  // the friend that they've been sent to
}

pub fn Walker.has_shopped(self) -> Bool { @shopping_time is none }

// The most ticks that it takes to be served without stopping: to set off, to walk and to pay.
fn Walker.ticks_to_be_served(self) -> Int {
  if @destination == :shop { @steps.size + 1 } else { streets.longest_route + 2 }
}

// Whether they could still be served today if they went straight to the shop after this tick.
pub fn Walker.is_in_time(self, now: Time) -> Bool {
  @has_shopped() or calendar.time_of_day(now) + @ticks_to_be_served() < calendar.ticks_per_day
}

pub type Errands { walkers: List<Walker> }
  claim @walkers.size == population
  // Only a turn at the counter counts as the day's shopping, and it's never forgotten.
  claim every method except [advance, walker] {
    every person: Person {
      @walker(person).shopping_time == (old self).walker(person).shopping_time
    }
  }
  // People move only at their own turn, so they stand still while a tick's gossip goes round.
  claim every method except [advance, step_after, start_at_shop, walker] {
    every person: Person { @walker(person).at == (old self).walker(person).at }
  }
  // Nothing makes anyone late for the shop.
  claim every pub method except [advance, walker] {
    every person: Person {
      @walker(person).has_shopped()
        or @walker(person).ticks_to_be_served() <= (old self).walker(person).ticks_to_be_served()
    }
  }
  // Neither shopping nor anything else that they do makes anyone forget who they were sent to.
  claim every method except [send_message, drop_messages_for, walker] {
    every person: Person {
      @walker(person).message_for == (old self).walker(person).message_for
    }
  }
  // Nobody heads for the shop twice in a day.
  claim every walker in @walkers { not (walker.has_shopped() and walker.destination == :shop) }

// Starts a day, with everyone on their own doorstep.
pub fn Errands.new(edit rng: Rng) -> Errands {
  claim every person: Person { not result.walker(person).has_shopped() }
  claim every person: Person { result.walker(person).is_in_time(0) }
  claim every person: Person { result.walker(person).message_for is none }

  walkers = Person.all.map(person => Walker {
    at: streets.doorstep(person),
    destination: :home(person),
    goal: streets.doorstep(person),
    ticks_to_stay: rng.below(shortest_stay),
    shopping_time: rng.below(latest_shopping),
  })

  Errands { walkers }
}

pub fn Errands.walker(self, person: Person) -> edit Walker { @walkers[Int(person)] }

// Puts someone at the shop's counter, to be served at the next tick.
pub fn Errands.start_at_shop(edit self, person: Person) {
  proved require not @walker(person).has_shopped()

  edit walker = @walker(person)
  walker.at = streets.shop_door.toward(:east)
  (walker.destination, walker.goal, walker.steps) = (:shop, walker.at, [])
}

// Keeps someone standing where they are, as during a conversation, unless they'd miss the shop.
pub fn Errands.hold(edit self, person: Person, until: Int) {
  edit walker = @walker(person)
  walker.held_until = max(walker.held_until, until)
}

// Sends someone after this friend, or after nobody, in place of whoever they were sent to before.
pub fn Errands.send_message(edit self, messenger: Person, friend: Person?) {
  @walker(messenger).message_for = friend
}

// Nobody goes after this person any longer.
pub fn Errands.drop_messages_for(edit self, friend: Person) {
  claim every person: Person {
    spec was_for = (old self).walker(person).message_for
    @walker(person).message_for == if was_for == friend { none } else { was_for }
  }

  for edit walker in @walkers {
    if walker.message_for == friend { walker.message_for = none }
  }
}

pub type Arrival = at_counter | at_home

// Moves one person on by a tick, and says if that leaves them at the counter or at home.
pub fn Errands.advance(
  edit self,
  person: Person,
  now: Time,
  friendships: Friendships,
  edit rng: Rng,
) -> Arrival? {
  spec had_shopped = (old self).walker(person).has_shopped()
  claim if result == :at_counter { not had_shopped }

  // However long they're held, they never fall too far behind.
  claim if calendar.time_of_day(now) > 0 and (old self).walker(person).is_in_time(now - 1) {
    @walker(person).is_in_time(now)
  }

  claim @walker(person).has_shopped() == (had_shopped or result == :at_counter)
  claim every other: Person {
    other == person or @walker(other) == (old self).walker(other)
  }

  edit walker = @walker(person)
  is_hurrying = not walker.is_in_time(now)
  if now < walker.held_until and not is_hurrying { return none }
  is_dawdling = not is_hurrying and (now + Int(person)) % dawdle_period == 0
  if walker.shopping_time is some(due)
      and calendar.time_of_day(now) >= due
      and walker.destination != :shop {
    @send(person, :shop, edit rng)
  } else if walker.destination != :shop and walker.message_for is some(friend) {
    if not is_dawdling { @step_after(person, friend) }
  } else if not walker.steps.is_empty() {
    if not is_dawdling and walker.steps.pop() is some(step) { walker.at = walker.at.toward(step) }
  } else if walker.destination == :shop {
    @send(person, :home(person), edit rng)
    @walker(person).shopping_time = none
    return :at_counter
  } else if walker.ticks_to_stay > 0 {
    walker.ticks_to_stay -= 1
    if walker.destination == :home(person) { return :at_home }
  } else {
    @start_next_errand(person, friendships, edit rng)
  }

  none
}

// Takes a step toward wherever the friend is now, and keeps the way back to their own goal.
fn Errands.step_after(edit self, person: Person, friend: Person) {
  proved require @walker(person).destination != :shop

  step = streets.route(@walker(person).at, @walker(friend).at).first() else return
  edit walker = @walker(person)
  walker.at = walker.at.toward(step)
  walker.steps = streets.route(walker.at, walker.goal).reversed()
}

// Half of the time a person goes to join a friend.
fn Errands.start_next_errand(edit self, person: Person, friendships: Friendships, edit rng: Rng) {
  if rng.chance(0.5) and rng.choice(friendships.friends_of(person)) is some(friend) {
    if @can_join(friend) { return @join(person, friend, edit rng) }
  }

  place = rng.choice(streets.meeting_places) else panic("the town has meeting places")
  @send(person, place, edit rng)
}

// Sends someone who is standing idle to find a friend, unless they're together already.
pub fn Errands.call_on(edit self, person: Person, friend: Person, edit rng: Rng) {
  is_idle = @walker(person).steps.is_empty() and @walker(person).destination != :shop
  is_beside = @walker(person).goal.distance(@walker(friend).goal) <= streets.talking_distance
  if is_idle and not is_beside and @can_join(friend) { @join(person, friend, edit rng) }
}

// Following a friend to the shop would make a second visit.
fn Errands.can_join(self, friend: Person) -> Bool { @walker(friend).destination != :shop }

fn Errands.join(edit self, person: Person, friend: Person, edit rng: Rng) {
  proved require @can_join(friend)

  Walker { destination, goal, .. } = copy @walker(friend)
  spots = destination.spots().filter(spot => spot.distance(goal) <= streets.talking_distance)
  @send_to_one_of(spots, person, destination, edit rng)
}

fn Errands.send(edit self, person: Person, destination: Place, edit rng: Rng) {
  proved require destination != :shop or not @walker(person).has_shopped()

  @send_to_one_of(destination.spots(), person, destination, edit rng)
}

// People share a spot only if all of them are taken.
fn Errands.send_to_one_of(
  edit self,
  spots: [Cell],
  person: Person,
  destination: Place,
  edit rng: Rng,
) {
  proved require destination != :shop or not @walker(person).has_shopped()

  claim @walker(person).destination == destination
  claim every other: Person {
    other == person or @walker(other) == (old self).walker(other)
  }

  free = spots.filter(spot => not @walkers.any(other => other.goal == spot))
  goal = rng.choice(free) else rng.choice(spots) else panic("every place has a spot")

  edit walker = @walker(person)
  (walker.destination, walker.goal) = (destination, goal)
  walker.steps = streets.route(walker.at, goal).reversed()
  walker.ticks_to_stay = rng.between(shortest_stay, longest_stay)
}
