test "a bag goes from the shelves to a pantry, and is used" {
  var sugar = Sugar.new()
  sugar.sell(:cora, 3)
  sugar.sell(:gus, 1)
  expect sugar.shelves == opening_stock - 4 and sugar.in_pantries() == 4
  sugar.use_overnight()
  sugar.use_overnight()
  expect sugar.pantry(:cora) == 1 and sugar.pantry(:gus) == 0 and sugar.used == 3
}

test "one household's hoard doesn't feed another" {
  var sugar = Sugar.new()
  expect sugar.needed_for(2) == 32
  sugar.sell(:cora, 10)
  expect sugar.needed_for(2) == 30
}

test "the sack's bags aren't for sale, and it never takes the last of them" {
  var sugar = Sugar.new()
  sugar.sell(:cora, opening_stock - 7)
  expect sugar.take_sack() and sugar.for_sale() == 1 and sugar.shelves == 7
  sugar.return_sack()
  sugar.sell(:cora, 1)
  expect not sugar.take_sack() and sugar.for_sale() == 6
}
