// The week, counted in ticks of five minutes. Each day runs from 8:00 to 18:00, and the delivery
// comes as Friday begins.

pub const ticks_per_hour = 12
pub const ticks_per_day = 10 * ticks_per_hour
pub const shopping_days = 4
pub const delivery = shopping_days * ticks_per_day

pub type Time = Int where 0 <= it <= delivery

const day_names: List<Text> = ["Monday", "Tuesday", "Wednesday", "Thursday", "Friday"]

// Monday is day 0.
pub fn day(time: Time) -> Int { time / ticks_per_day }

// The ticks since the day began.
pub fn time_of_day(time: Time) -> Int { time % ticks_per_day }

pub fn day_name_by_number(number: Int) -> Text { day_names[number] }

pub fn day_name_at(time: Time) -> Text { day_name_by_number(day(time)) }

pub fn clock(time: Time) -> Text {
  ticks = time_of_day(time)
  "{8 + ticks / ticks_per_hour}:{(ticks % ticks_per_hour * 5).zero_pad(2)}"
}

expect day_name_at(0) == "Monday" and clock(0) == "8:00"
expect day_name_at(119) == "Monday" and clock(119) == "17:55"
expect day_name_at(120) == "Tuesday" and clock(120) == "8:00"
expect day_name_at(delivery) == "Friday"
