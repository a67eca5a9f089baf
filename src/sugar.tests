test "a bag goes from the shelves to a pantry, and is used" {
  var sugar = Sugar.new()
  sugar.sell(:cora, 3)
  sugar.sell(:gus, 1)
  expect sugar.shelves == opening_stock - 4 and sugar.in_pantries() == 4
  sugar.use_overnight()
  sugar.use_overnight()
  expect sugar.pantry(:cora) == 1 and sugar.pantry(:gus) == 0 and sugar.used == 3
}

test "one household's hoard doesn't feed another" {
  var sugar = Sugar.new()
  expect sugar.needed_for(2) == 32
  sugar.sell(:cora, 10)
  expect sugar.needed_for(2) == 30
}
