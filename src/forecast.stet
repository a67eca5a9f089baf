// How the week would end if everybody kept their present mood.
part of town

// Monday is day 0.
pub type Forecast = left_on_friday(Int) | sold_out_on(day: Int)

// The sack's bags count, since the grocer would send for them.
pub fn Town.forecast(self) -> Forecast {
  for day in calendar.day(@now)..calendar.shopping_days {
    if @demand_through(day) >= @sugar.shelves { return :sold_out_on(day) }
  }

  :left_on_friday(@sugar.shelves - @demand_through(calendar.shopping_days - 1))
}

// How many more bags the town would want by the end of this day.
fn Town.demand_through(self, day: Int) -> Int {
  nights = day + 1 - calendar.day(@now)
  Person.all.sum(person => @demand_of(person, nights))
}

// A believer buys as much at every visit, and anyone else buys what their pantry lacks.
fn Town.demand_of(self, person: Person, nights: Int) -> Int {
  pantry = @sugar.pantry(person)
  if not @rumor.believes(person) { return max(nights - pantry, 0) }
  visits = if @errands.walker(person).has_shopped() { nights - 1 } else { nights }
  visits * bags_wanted(@rumor.belief(person), pantry)
}
