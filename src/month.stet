// The month's four weeks: how hard each is, what one hands on to the next, and the verdict.

pub const weeks = 4

// A calm town buys 64 bags a week, so it leaves four more on the shelves each Friday.
const delivery_size = 68
const calm_surplus = 4

// What was on the shelves on the Friday before the month.
pub const usual_left = 8

pub type WeekNumber = Int where 1 <= it <= weeks

// With the town's number, this is all that a week depends on. `left` is what the shelves held on
// the Friday before.
pub data Week { number: WeekNumber, left: Int }
  where 1 <= left <= most_left_after(number - 1), number > 1 or left == usual_left

pub const first_week = Week { number: 1, left: usual_left }

// What the shelves hold after this many weeks, if nobody has hoarded a bag.
pub fn most_left_after(weeks_played: Int) -> Int { usual_left + calm_surplus * weeks_played }

pub fn Week.title(self) -> Text { "Week {@number} of {weeks}" }

pub fn Week.opening_stock(self) -> Int { @left + delivery_size }

// Every bag that the town has had this month, by this week.
pub fn Week.bags_so_far(self) -> Int { usual_left + delivery_size * @number }

// How many people have the rumor by Monday morning.
pub table opening_believers(number: WeekNumber) -> Int {
  1 => 6
  2 => 8
  3 => 9
  4 => 10
}

expect [1, 2, 3, 4].map(weeks_played => most_left_after(weeks_played)) == [12, 16, 20, 24]

pub type Verdict = kept_on | raise | partner

// What the grocer makes of the bags that are left at the end of a month that she has won.
pub fn verdict(bags_left: Int) -> Verdict {
  if bags_left <= 8 { :kept_on } else if bags_left <= 16 { :raise } else { :partner }
}
