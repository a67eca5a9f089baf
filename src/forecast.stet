// How the week would end if everybody kept their present mood.
part of town

// Monday is day 0.
pub type Forecast = left_on_friday(Int) | sold_out_on(day: Int)

// The sack's bags count, since the grocer would send for them.
pub fn Town.forecast(self) -> Forecast {
  // Once the week has ended, the forecast is what happened.
  claim if @ending() == :delivered { result == :left_on_friday(@sugar.shelves) }
  claim if @ending() == :sold_out and @now < calendar.delivery {
    result == :sold_out_on(calendar.day(@now))
  }

  claim result == @expected_ending()

  today = calendar.day(@now)
  var left = Int(@sugar.shelves)
  for day in today..calendar.shopping_days {
    invariant left == if day == today { @sugar.shelves } else { @left_after(day - today) }
    invariant every nights in 1..=day - today { @left_after(nights) > 0 }

    left = @sugar.shelves - @demand_for(day + 1 - today)
    if left <= 0 { return :sold_out_on(day) }
  }

  :left_on_friday(left)
}

// How many more bags the town would want, in its present mood, to get through this many nights.
fn Town.demand_for(self, nights: Int) -> Int {
  proved require 1 <= nights <= calendar.shopping_days

  claim result == @all_want(nights) and result >= 0

  Person.all.sum(person => @demand_of(person, nights))
}

// A believer buys as much at every visit, and anyone else buys what their pantry lacks.
fn Town.demand_of(self, person: Person, nights: Int) -> Int {
  claim result == @wants(person, nights)

  pantry = @sugar.pantry(person)
  if not @rumor.believes(person) { return max(nights - pantry, 0) }
  visits = if @errands.walker(person).has_shopped() { nights - 1 } else { nights }
  visits * bags_wanted(@rumor.belief(person), pantry)
}
