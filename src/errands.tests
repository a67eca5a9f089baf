// Runs everybody through the day that begins at `morning`, with `meddle` before each tick. Each has
// to walk a step at a time over open ground, be served at the shop just once and then head home.
fn check_day(edit rng: Rng, morning: Time, meddle: fn(edit Errands, Time, edit Rng)) {
  friendships = Friendships.around(Person.all, edit rng)
  var errands = Errands.new(edit rng), shoppers = List<Person>()
  for now in morning + 1..morning + calendar.ticks_per_day {
    meddle(edit errands, now, edit rng)
    for person in Person.all {
      before = errands.walker(person).at
      if errands.advance(person, now, friendships, edit rng) == :at_counter {
        expect Place.shop.spots().has(before)
        expect errands.walker(person).destination == :home(person)
        shoppers.push(person)
      }

      expect errands.walker(person).at.is_open() and errands.walker(person).at.distance(before) <= 1
    }
  }

  expect shoppers.sorted_by(person => Int(person)) == Person.all
}

test "everyone walks a step at a time, shops once a day and then goes home" (seed: Int) {
  var rng = random.new(seed)
  check_day(edit rng, 0, (edit _errands, _now, edit _luck) => {})
}

test "someone who is held stays put, and then carries on" {
  var rng = random.new(1)
  friendships = Friendships.around(Person.all, edit rng)
  var errands = Errands.new(edit rng)
  errands.start_at_shop(:gus)
  errands.hold(:gus, 5)
  for now in 1..5 {
    expect errands.advance(:gus, now, friendships, edit rng) is none
  }

  expect errands.advance(:gus, 5, friendships, edit rng) == :at_counter
}

test "someone who is held all day still gets to the counter, a step at a time" (seed: Int) {
  var rng = random.new(seed)
  morning = rng.below(calendar.shopping_days) * calendar.ticks_per_day
  held_from = Person.all.map(_ => morning + rng.below(100))
  check_day(edit rng, morning, (edit errands, now, edit _luck) => {
    for person in Person.all {
      if now >= held_from[Int(person)] { errands.hold(person, now + 1) }
    }
  })
}

fn steps_between(errands: Errands, one: Person, other: Person) -> Int {
  streets.route(errands.walker(one).at, errands.walker(other).at).size
}

test "someone sent after a friend follows them at the usual pace, except to shop" (seed: Int) {
  set_time_limit(120s)
  var rng = random.new(seed)
  friendships = Friendships.around(Person.all, edit rng)
  var errands = Errands.new(edit rng)
  errands.send_message(:ada, :percy)
  for now in 1..calendar.ticks_per_day {
    _ = errands.advance(:percy, now, friendships, edit rng)
    (before, gap) = (copy errands.walker(:ada), steps_between(errands, :ada, :percy))
    _ = errands.advance(:ada, now, friendships, edit rng)
    is_shopping = before.shopping_time is some(due) and now >= due
    if is_shopping {
      expect errands.walker(:ada).destination == :shop or errands.walker(:ada).has_shopped()
    } else {
      expect steps_between(errands, :ada, :percy)
        == if now % 4 == 0 { gap } else { max(gap - 1, 0) }
    }
  }

  expect errands.walker(:ada).has_shopped() and errands.walker(:ada).message_for == :percy
}

test "once the message is dropped, they go back to where they were going" {
  var rng = random.new(1)
  friendships = Friendships.around(Person.all, edit rng)
  var errands = Errands.new(edit rng), now = 1
  errands.start_at_shop(:ada)
  errands.send_message(:ada, :percy)
  errands.send_message(:bert, :percy)
  errands.send_message(:cora, :dot)
  while steps_between(errands, :ada, :percy) > 2 {
    expect errands.advance(:ada, now, friendships, edit rng) != :at_home
    now += 1
  }

  errands.drop_messages_for(:percy)
  expect errands.walker(:bert).message_for is none and errands.walker(:cora).message_for == :dot
  while errands.advance(:ada, now, friendships, edit rng) != :at_home { now += 1 }
  expect Place.home(:ada).spots().has(errands.walker(:ada).at)
}

test "however people are sent about and held up, each gets to the counter once" (seed: Int) {
  set_time_limit(120s)
  var rng = random.new(seed)
  check_day(edit rng, 0, (edit errands, now, edit luck) => {
    errands.send_message(Person.all[luck.below(population)], luck.choice(Person.all))
    errands.drop_messages_for(Person.all[luck.below(population)])
    errands.hold(Person.all[luck.below(population)], now + luck.below(30))
  })
}
