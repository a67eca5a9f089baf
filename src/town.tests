test "the week begins with five believers, and one of them at the shop" (seed: Int) {
  town = Town.new(seed)
  believers = Person.all.filter(person => town.rumor.believes(person))
  expect believers.size == 5 and believers.has(town.rumor.original_teller)
  expect believers.count(person => town.position(person).distance(streets.shop_door) == 1) == 1
}

test "each morning finds everyone at home" {
  var town = Town.new(1)
  for _ in 0..calendar.ticks_per_day { town.tick() }
  expect Person.all.all(person => town.position(person) == streets.doorstep(person))
}
