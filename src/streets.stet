// The town's plan: where anyone can stand, and how to get from one spot to another.
import ./people { Person }

// A cell is two characters wide on the screen, which makes it about square.
pub const width = 26
pub const height = 15

pub const picture: List<Text> = [
  "♣  ▄██▄  ▄██▄  ▄██▄  ▄██▄  ▄██▄  ▄██▄  ▄██▄  ▄██▄  ♣",
  "♣  │□∩│  │□∩│  │□∩│  │□∩│  │□∩│  │□∩│  │□∩│  │□∩│  ♣",
  "                                                    ",
  "    ▄████████▄    ▄██████████████▄    ▄████████▄    ",
  "    │TEA ROOM│    │▒▒ GROCER'S ▒▒│    │  POST  │    ",
  "    └─□─∩∩─□─┘    └─□□───∩∩───□□─┘    └─□─∩∩─□─┘    ",
  "                    · · · · · ·                     ",
  "                    · · · · · ·                     ",
  "                                                    ",
  "    ▄███┼┼███▄                      ,   ♣♣  ,   ,   ",
  "    │ CHAPEL ∩          ╥╖            ,   ,   ≈≈≈≈  ",
  "    └─□─□□─□─┘                      ♣♣  ,   , ≈≈≈≈  ",
  "                                                    ",
  "♣  ▄██▄  ▄██▄  ▄██▄  ▄██▄  ▄██▄  ▄██▄  ▄██▄  ▄██▄  ♣",
  "♣  │□∩│  │□∩│  │□∩│  │□∩│  │□∩│  │□∩│  │□∩│  │□∩│  ♣",
]

pub data Cell { x: Int, y: Int }

pub table Direction | dx: Int | dy: Int {
  north             | 0       | -1
  south             | 0       | 1
  west              | -1      | 0
  east              | 1       | 0
}

// No building is thin enough to be talked or seen through at this distance.
pub const talking_distance = 2

pub const shop_door = Cell { x: 12, y: 6 }

// Whether each cell is open ground, row by row.
const ground: List<Bool> = picture.flat_map(row => ground_in(row))

fn ground_in(row: Str) -> List<Bool> {
  row.char_list().chunks(2).map(pair => pair.all(char => char is ' ' | '·' | ','))
}

fn Cell.index(self) -> Int { @y * width + @x }

pub fn Cell.is_open(self) -> Bool { 0 <= @x < width and 0 <= @y < height and ground[@index()] }

pub fn Cell.toward(self, direction: Direction) -> Cell {
  Cell { x: @x + direction.dx, y: @y + direction.dy }
}

// The number of steps between two cells if nothing is in the way.
pub fn Cell.distance(self, other: Cell) -> Int { (@x - other.x).abs() + (@y - other.y).abs() }

pub spec fn steps_apart(one: Cell, other: Cell) -> Int {
  max(one.x, other.x) - min(one.x, other.x) + max(one.y, other.y) - min(one.y, other.y)
}

pub spec fn are_within(steps: Int, one: Cell, other: Cell) -> Bool {
  steps_apart(one, other) <= steps
}

// No two open cells are more steps apart than this.
pub const longest_route = 35

pub type Route = List<Direction> where it.size <= longest_route

// Returns the steps of a shortest walk between two open cells.
pub fn route(from: Cell, to: Cell) -> Route {
  require from.is_open() and to.is_open()

  steps_left = steps_to(to)
  var steps = List<Direction>(), at = from
  while at != to {
    nearer = (steps_left[at.index()] else panic("the streets are all connected")) - 1
    direction = Direction.all.first_where(way => {
      at.toward(way).is_open() and steps_left[at.toward(way).index()] == some(nearer)
    }) else panic("a cell was reached from one of its neighbors")

    steps.push(direction)
    at = at.toward(direction)
  }

  steps
}

// Returns how far each cell is from `goal` on foot, by a breadth-first search.
fn steps_to(goal: Cell) -> List<Int?> {
  var steps = List<Int?>.filled(width * height, none), frontier = Deque<(Cell, Int)>()
  steps[goal.index()] = 0
  frontier.push_back((goal, 0))
  while frontier.pop_front() is some((cell, count)) {
    for direction in Direction.all {
      next = cell.toward(direction)
      if next.is_open() and steps[next.index()] is none {
        steps[next.index()] = count + 1
        frontier.push_back((next, count + 1))
      }
    }
  }

  steps
}

pub type Place = home(Person) | shop | tea_room | post_office | chapel | pump | green

pub const meeting_places: List<Place> = [:tea_room, :post_office, :chapel, :pump, :green]

// Half of the town lives in the north terrace, and half in the south.
pub fn doorstep(person: Person) -> Cell {
  Cell { x: 2 + Int(person) / 2 * 3, y: if Int(person) % 2 == 0 { 2 } else { 12 } }
}

// Where people stand when they're at this place.
pub fn Place.spots(self) -> List<Cell> {
  match self {
    :home(person) => [doorstep(person), doorstep(person).toward(:east)]
    :shop => open_cells(10, 6, 6, 2)
    :tea_room => open_cells(2, 6, 5, 2)
    :post_office => open_cells(19, 6, 5, 2)
    :chapel => open_cells(7, 9, 2, 3)
    :pump => open_cells(11, 9, 3, 3)
    :green => open_cells(19, 9, 4, 3)
  }
}

fn open_cells(left: Int, top: Int, columns: Int, rows: Int) -> List<Cell> {
  List
    .filled_by(columns * rows, i => Cell { x: left + i % columns, y: top + i / columns })
    .filter(cell => cell.is_open())
}
