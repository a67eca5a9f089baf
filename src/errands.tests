test "everyone walks a step at a time, shops once a day and then goes home" (seed: Int) {
  var rng = random.new(seed)
  friendships = Friendships.around(Person.all, edit rng)
  var errands = Errands.new(edit rng), shoppers = List<Person>()
  for now in 1..calendar.ticks_per_day {
    for person in Person.all {
      before = errands.walker(person).at
      if errands.advance(person, now, friendships, edit rng) == :at_counter {
        expect Place.shop.spots().has(before)
          and errands.walker(person).destination == :home(person)
        shoppers.push(person)
      }

      expect errands.walker(person).at.is_open() and errands.walker(person).at.distance(before) <= 1
    }
  }

  expect shoppers.sorted_by(person => Int(person)) == Person.all
}

test "someone who is held stays put, and then carries on" {
  var rng = random.new(1)
  friendships = Friendships.around(Person.all, edit rng)
  var errands = Errands.new(edit rng)
  errands.start_at_shop(:gus)
  errands.hold(:gus, 5)
  for now in 1..5 {
    expect errands.advance(:gus, now, friendships, edit rng) is none
  }

  expect errands.advance(:gus, 5, friendships, edit rng) == :at_counter
}

test "someone who is held all day still gets to the counter, a step at a time" (seed: Int) {
  var rng = random.new(seed)
  friendships = Friendships.around(Person.all, edit rng)
  morning = rng.below(calendar.shopping_days) * calendar.ticks_per_day
  var errands = Errands.new(edit rng), shoppers = List<Person>()
  held_from = Person.all.map(_ => morning + rng.below(100))
  for now in morning + 1..morning + calendar.ticks_per_day {
    for person in Person.all {
      if now >= held_from[Int(person)] { errands.hold(person, now + 1) }
      before = errands.walker(person).at
      if errands.advance(person, now, friendships, edit rng) == :at_counter {
        expect Place.shop.spots().has(before)
        shoppers.push(person)
      }

      expect errands.walker(person).at.distance(before) <= 1
    }
  }

  expect shoppers.sorted_by(person => Int(person)) == Person.all
}

fn steps_between(errands: Errands, one: Person, other: Person) -> Int {
  streets.route(errands.walker(one).at, errands.walker(other).at).size
}

test "someone sent after a friend follows them at the usual pace, except to shop" (seed: Int) {
  set_time_limit(120s)
  var rng = random.new(seed)
  friendships = Friendships.around(Person.all, edit rng)
  var errands = Errands.new(edit rng)
  errands.send_message(:ada, :percy)
  for now in 1..calendar.ticks_per_day {
    _ = errands.advance(:percy, now, friendships, edit rng)
    (before, gap) = (copy errands.walker(:ada), steps_between(errands, :ada, :percy))
    _ = errands.advance(:ada, now, friendships, edit rng)
    is_shopping = before.shopping_time is some(due) and now >= due
    if is_shopping {
      expect errands.walker(:ada).destination == :shop or errands.walker(:ada).has_shopped()
    } else {
      expect steps_between(errands, :ada, :percy)
        == if now % 4 == 0 { gap } else { max(gap - 1, 0) }
    }
  }

  expect errands.walker(:ada).has_shopped() and errands.walker(:ada).message_for == :percy
}

test "once the message is dropped, they go back to where they were going" {
  var rng = random.new(1)
  friendships = Friendships.around(Person.all, edit rng)
  var errands = Errands.new(edit rng), now = 1
  errands.start_at_shop(:ada)
  errands.send_message(:ada, :percy)
  errands.send_message(:bert, :percy)
  errands.send_message(:cora, :dot)
  while steps_between(errands, :ada, :percy) > 2 {
    expect errands.advance(:ada, now, friendships, edit rng) != :at_home
    now += 1
  }

  errands.drop_messages_for(:percy)
  expect errands.walker(:bert).message_for is none and errands.walker(:cora).message_for == :dot
  while errands.advance(:ada, now, friendships, edit rng) != :at_home { now += 1 }
  expect Place.home(:ada).spots().has(errands.walker(:ada).at)
}

test "however people are sent about and held up, each gets to the counter once" (seed: Int) {
  set_time_limit(120s)
  var rng = random.new(seed)
  friendships = Friendships.around(Person.all, edit rng)
  var errands = Errands.new(edit rng), shoppers = List<Person>()
  for now in 1..calendar.ticks_per_day {
    errands.send_message(Person.all[rng.below(population)], rng.choice(Person.all))
    errands.drop_messages_for(Person.all[rng.below(population)])
    errands.hold(Person.all[rng.below(population)], now + rng.below(30))
    for person in Person.all {
      before = errands.walker(person).at
      if errands.advance(person, now, friendships, edit rng) == :at_counter {
        expect Place.shop.spots().has(before)
        shoppers.push(person)
      }

      expect errands.walker(person).at.is_open() and errands.walker(person).at.distance(before) <= 1
    }
  }

  expect shoppers.sorted_by(person => Int(person)) == Person.all
}
