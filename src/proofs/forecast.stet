// Why a tick in which nobody's mood changes leaves the forecast as it was.
part of town

spec fn Town.keeps_moods(self, earlier: Town) -> Bool {
  every person: Person { @rumor.belief(person) == earlier.rumor.belief(person) }
}

// Without her, people only grow more afraid, or are set right for good.
spec fn stage(belief: Belief) -> Int {
  if belief == :set_right { 3 } else { belief.fear() }
}

spec fn Town.moods_move_on(self, earlier: Town) -> Bool {
  every person: Person {
    @rumor.belief(person) == earlier.rumor.belief(person)
      or stage(@rumor.belief(person)) > stage(earlier.rumor.belief(person))
  }
}

// What this person has, and will still buy for this many nights.
spec fn Town.supply(self, person: Person, nights: Int) -> Int {
  @sugar.pantry(person) + @wants(person, nights)
}

spec fn Town.wants(self, person: Person, nights: Int) -> Int {
  visits = if @has_shopped(person) { nights - 1 } else { nights }
  match @rumor.belief(person) {
    :worried => 2 * visits
    :frantic => 4 * visits
    :unaware | :reassured | :set_right => max(nights - @sugar.pantry(person), 0)
  }
}

spec fn Town.all_want(self, nights: Int) -> Int { Person.all.sum(person => @wants(person, nights)) }

spec fn Town.left_after(self, nights: Int) -> Int { @sugar.shelves - @all_want(nights) }

spec fn Town.expected_ending(self) -> Forecast {
  today = calendar.day(@now)
  if today == 4 { return :left_on_friday(@sugar.shelves) }
  if @left_after(1) <= 0 { return :sold_out_on(today) }
  if today <= 2 and @left_after(2) <= 0 { return :sold_out_on(today + 1) }
  if today <= 1 and @left_after(3) <= 0 { return :sold_out_on(today + 2) }
  if today == 0 and @left_after(4) <= 0 { return :sold_out_on(3) }
  :left_on_friday(@left_after(4 - today))
}

// Someone whose mood is the same has bought just what was forecast, or less if the sugar ran out.
spec fn Town.buys_as_forecast(self, earlier: Town, person: Person) -> Bool {
  if @rumor.belief(person) == earlier.rumor.belief(person) {
    @sugar.pantry(person) <= earlier.supply(person, 1)
      and (@sugar.shelves == 0
        or every nights in 1..=4 { @supply(person, nights) == earlier.supply(person, nights) })
  }
}

proof fn talk_keeps_forecast(earlier: Town, later: Town) {
  require later.now == earlier.now and identical(later.sugar, earlier.sugar)
  require every person: Person { later.has_shopped(person) == earlier.has_shopped(person) }

  claim if later.keeps_moods(earlier) { later.expected_ending() == earlier.expected_ending() }

  if later.keeps_moods(earlier) {
    prove every nights in 1..=4 { later.left_after(nights) == earlier.left_after(nights) } by {
      sum_same(
        Person.all,
        person => later.wants(person, nights),
        person => earlier.wants(person, nights),
      )
    }
  }
}

proof fn sales_keep_forecast(earlier: Town, later: Town) {
  require later.keeps_moods(earlier) and calendar.day(later.now) == calendar.day(earlier.now)
  require later.sugar.used == earlier.sugar.used and later.sugar.week == earlier.sugar.week
  require every person: Person { later.buys_as_forecast(earlier, person) }
  require earlier.now < calendar.delivery

  claim later.expected_ending() == earlier.expected_ending()

  supplies_add_up(earlier, 1)
  supplies_add_up(later, 1)
  if later.sugar.shelves == 0 {
    sum_le(
      Person.all,
      person => Int(later.sugar.pantry(person)),
      person => earlier.supply(person, 1),
    )
    prove earlier.left_after(1) <= 0
    prove later.left_after(1) <= 0
  } else {
    prove every nights in 1..=4 { later.left_after(nights) == earlier.left_after(nights) } by {
      supplies_add_up(earlier, nights)
      supplies_add_up(later, nights)
      sum_same(
        Person.all,
        person => later.supply(person, nights),
        person => earlier.supply(person, nights),
      )
    }
  }
}

// Every bag that isn't used yet is either somebody's supply or will be left.
proof fn supplies_add_up(town: Town, nights: Int) {
  require 1 <= nights <= 4

  claim town.left_after(nights) + Person.all.sum(person => town.supply(person, nights))
    == town.sugar.shelves + town.sugar.in_pantries()
  claim Person.all.sum(person => Int(town.sugar.pantry(person))) == town.sugar.in_pantries()
  claim town.all_want(nights) >= 0
}

proof fn night_keeps_forecast(earlier: Town, later: Town) {
  require later.keeps_moods(earlier) and calendar.day(later.now) == calendar.day(earlier.now) + 1
  require later.sugar.shelves == earlier.sugar.shelves and earlier.sugar.shelves > 0
  require every person: Person {
    earlier.has_shopped(person)
      and not later.has_shopped(person)
      and later.sugar.pantry(person) == earlier.sugar.pantry(person) - 1
  }

  claim later.expected_ending() == earlier.expected_ending()

  // Nobody wanted any more that day, and each later day's wants are as they were.
  sum_same(Person.all, person => earlier.wants(person, 1), _ => 0)
  prove every nights in 1..=3 { later.left_after(nights) == earlier.left_after(nights + 1) } by {
    sum_same(
      Person.all,
      person => later.wants(person, nights),
      person => earlier.wants(person, nights + 1),
    )
  }
}
