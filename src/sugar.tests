test "a bag goes from the shelves to a pantry, and is used" {
  var sugar = Sugar.new(month.first_week)
  sugar.sell(:cora, 3)
  sugar.sell(:gus, 1)
  expect sugar.shelves == 76 - 4 and sugar.in_pantries() == 4
  sugar.use_overnight()
  sugar.use_overnight()
  expect sugar.pantry(:cora) == 1 and sugar.pantry(:gus) == 0 and sugar.used == 3
}

test "one household's hoard doesn't feed another" {
  var sugar = Sugar.new(month.first_week)
  expect sugar.needed_for(2) == 32
  sugar.sell(:cora, 10)
  expect sugar.needed_for(2) == 30
}

test "the sack's bags aren't on show, and it never takes the last of them" {
  var sugar = Sugar.new(month.first_week)
  sugar.sell(:cora, 76 - 7)
  expect sugar.take_sack() and sugar.on_show() == 1 and sugar.shelves == 7
  sugar.return_sack()
  sugar.sell(:cora, 1)
  expect not sugar.take_sack() and sugar.on_show() == 6
}

test "the sack goes back for a sale that would leave the shelves bare, and for no other" {
  bags = each(0..=4)
  var sugar = Sugar.new(month.first_week)
  sugar.sell(:cora, 76 - 9)
  expect sugar.take_sack() and sugar.on_show() == 3
  sugar.sell(:gus, bags)
  expect sugar.pantry(:gus) == bags and sugar.is_sack_out == (bags < 3)
  expect sugar.on_show() == [3, 2, 1, 6, 5][bags]
}

fn opening_accounts(number: month.WeekNumber, left: Int) -> (Int, Int, Int) {
  sugar = Sugar.new(Week { number, left })
  (sugar.shelves, sugar.in_pantries(), sugar.used)
}

test opening_accounts {
  1, 8  => (76, 0, 0)
  2, 12 => (80, 0, 64)
  2, 2  => (70, 0, 74)
  3, 8  => (76, 0, 136)
  3, 7  => (75, 0, 137)
  4, 1  => (69, 0, 211)
  4, 20 => (88, 0, 192)
}
