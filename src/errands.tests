test "everyone walks a step at a time, shops once a day and then goes home" (seed: Int) {
  var rng = random.new(seed)
  friendships = Friendships.around(Person.all, edit rng)
  var errands = Errands.new(edit rng), shoppers = List<Person>()
  for now in 1..calendar.ticks_per_day {
    for person in Person.all {
      before = errands.walker(person).at
      if errands.advance(person, now, friendships, edit rng) == :at_counter {
        expect Place.shop.spots().has(before) and errands.walker(person).errand == :home(person)
        shoppers.push(person)
      }

      expect errands.walker(person).at.is_open() and errands.walker(person).at.distance(before) <= 1
    }
  }

  expect shoppers.sorted_by(person => Int(person)) == Person.all
}

test "someone who is held stays put, and then carries on" {
  var rng = random.new(1)
  friendships = Friendships.around(Person.all, edit rng)
  var errands = Errands.new(edit rng)
  errands.start_at_shop(:gus)
  errands.hold(:gus, 5)
  for now in 1..5 {
    expect errands.advance(:gus, now, friendships, edit rng) is none
  }

  expect errands.advance(:gus, 5, friendships, edit rng) == :at_counter
}

test "someone who is held all day still gets to the counter, a step at a time" (seed: Int) {
  var rng = random.new(seed)
  friendships = Friendships.around(Person.all, edit rng)
  morning = rng.below(calendar.shopping_days) * calendar.ticks_per_day
  var errands = Errands.new(edit rng), shoppers = List<Person>()
  held_from = Person.all.map(_ => morning + rng.below(100))
  for now in morning + 1..morning + calendar.ticks_per_day {
    for person in Person.all {
      if now >= held_from[Int(person)] { errands.hold(person, now + 1) }
      before = errands.walker(person).at
      if errands.advance(person, now, friendships, edit rng) == :at_counter {
        expect Place.shop.spots().has(before)
        shoppers.push(person)
      }

      expect errands.walker(person).at.distance(before) <= 1
    }
  }

  expect shoppers.sorted_by(person => Int(person)) == Person.all
}
