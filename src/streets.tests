test "the picture is as large as the town" {
  expect picture.size == height and picture.all(row => row.char_count() == 2 * width)
}

test "buildings, the pond and the world outside can't be stood on" {
  expect shop_door.is_open() and not shop_door.toward(:north).is_open()
  expect not Cell { x: 23, y: 10 }.is_open()
  expect not Cell { x: -1, y: 2 }.is_open() and not Cell { x: width, y: 2 }.is_open()
}

test "every open cell can be walked to, over open ground" {
  for y in 0..height {
    for x in 0..width {
      goal = Cell { x, y }
      if not goal.is_open() { continue }
      var at = shop_door
      for direction in route(shop_door, goal) {
        at = at.toward(direction)
        expect at.is_open()
      }

      expect at == goal
    }
  }
}

test "no walk is longer than the longest route, which shoppers count on" {
  cells = open_cells(0, 0, width, height)
  expect cells.flat_map(goal => steps_to(goal).filter_map(steps => steps)).max() == longest_route
}

test "a route goes around a building by the nearer side" {
  expect route(shop_door, Cell { x: 12, y: 2 }).size == 12
  expect route(shop_door, shop_door).is_empty()
}

test "every place has open ground to stand on, and nobody shares a doorstep" {
  for place in meeting_places + [Place.shop] + Person.all.map(person => Place.home(person)) {
    expect place.spots().size >= 2 and place.spots().all(cell => cell.is_open())
  }

  expect Set.of(Person.all.map(person => doorstep(person))).size == Person.all.size
}
