// Every bag of sugar in town. Bags move only through this module's methods.
import ./month { Week }
import ./people { Person, population }

pub const sack_size = 6

// The town has 280 bags in the whole month.
pub type Bags = Int where 0 <= it <= 280

pub type Sugar {
  pub readonly week: Week,
  pub readonly shelves: Bags,
  pantries: [Bags; population],
  pub readonly used: Bags,  // in the whole month
  // The sack's bags still count as the shelves', though shoppers don't see them there.
  pub readonly is_sack_out: Bool = false,
}
  // Every bag is on a shelf, in a pantry or used. There are 76, and 68 more for each delivery.
  claim @shelves + @pantries.sum() + @used == 76 + 68 * (@week.number - 1)
  // The sack really is full, and never has the shop's last bags.
  claim if @is_sack_out { @shelves > sack_size }
  // Only a sale takes a bag off the shelves, or adds one to a pantry.
  claim every method except [sell] {
    @shelves == old @shelves
      and every person: Person { @pantry(person) <= (old self).pantry(person) }
  }

// Every pantry was used up over the weekend, so only what was on the shelves is left.
pub fn Sugar.new(week: Week) -> Sugar {
  shelves = week.opening_stock()
  Sugar { week, shelves, pantries: [0; population], used: week.bags_so_far() - shelves }
}

pub fn Sugar.pantry(self, person: Person) -> Bags { @pantries[Int(person)] }

pub fn Sugar.in_pantries(self) -> Int { @pantries.sum() }

pub fn Sugar.on_show(self) -> Bags {
  claim result + (if @is_sack_out { 6 } else { 0 }) == @shelves

  if @is_sack_out { @shelves - sack_size } else { @shelves }
}

// Filling the sack has to leave something to sell.
pub fn Sugar.can_fill_sack(self) -> Bool { @shelves > sack_size }

pub fn Sugar.take_sack(edit self) -> Bool {
  claim result == (old self).can_fill_sack()
  claim if result { @is_sack_out and @on_show() > 0 } else { self == old self }

  if not @can_fill_sack() { return false }
  @is_sack_out = true
  true
}

pub fn Sugar.return_sack(edit self) { @is_sack_out = false }

// The grocer sends for the sack if the sale would leave the shelves bare without it.
pub fn Sugar.sell(edit self, buyer: Person, bags: Bags) {
  require bags <= @shelves

  claim @shelves == old @shelves - bags and @used == old @used
  claim @pantry(buyer) == (old self).pantry(buyer) + bags
  claim every other: Person { other == buyer or @pantry(other) == (old self).pantry(other) }
  claim @is_sack_out == (old @is_sack_out and bags < (old self).on_show())

  if bags >= @on_show() { @return_sack() }
  @shelves -= bags
  @pantries[Int(buyer)] += bags
}

// Each household that has any sugar uses one bag a night.
pub fn Sugar.use_overnight(edit self) {
  claim every person: Person { @pantry(person) == max((old self).pantry(person) - 1, 0) }

  for edit pantry in @pantries {
    if pantry > 0 {
      pantry -= 1
      @used += 1
    }
  }
}

// How many more bags the town has to buy to get through this many nights.
pub fn Sugar.needed_for(self, nights: Int) -> Int {
  @pantries.sum(pantry => max(nights - pantry, 0))
}
