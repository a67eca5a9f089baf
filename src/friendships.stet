// Who is friends with whom. The rumor and its retraction both travel along these.
import random { Rng }
import ./people { Person, population }

// Friendships that cut across the circle, so that news can take short cuts.
const shortcuts = 8

pub data Friendships { pairs: List<(Person, Person)> }

// Makes each person a friend of their neighbors in `circle`, so that news can reach everyone, and
// adds some more friendships at random.
pub fn Friendships.around(circle: [Person], edit rng: Rng) -> Friendships {
  require circle.size == population

  claim every at in 0..population { result.joins(circle[at], circle[(at + 1) % population]) }

  var friendships = Friendships { pairs: [] }
  for at, person in circle {
    friendships.pairs.push((person, circle[(at + 1) % population]))
  }

  while friendships.pairs.size < population + shortcuts {
    (one, other) = (circle[rng.below(population)], circle[rng.below(population)])
    if one != other and not friendships.joins(one, other) { friendships.pairs.push((one, other)) }
  }

  friendships
}

pub fn Friendships.joins(self, one: Person, other: Person) -> Bool {
  claim result == any pair in @pairs { pair == (one, other) or pair == (other, one) }

  @pairs.has((one, other)) or @pairs.has((other, one))
}

pub fn Friendships.friends_of(self, person: Person) -> List<Person> {
  Person.all.filter(other => @joins(person, other))
}

test "everyone has at least two friends, and isn't one of them" (seed: Int) {
  var rng = random.new(seed)
  friendships = Friendships.around(Person.all, edit rng)
  for person in Person.all {
    expect friendships.friends_of(person).size >= 2 and not friendships.joins(person, person)
  }
}
