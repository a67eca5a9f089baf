import ../players

test "she can stop and resume the week that she's on or has reached, unless the month is won" {
  expect Game.new(9).week_to_resume() is none and players.play(9, :idle).week_to_resume() is none
  third = Week { number: 3, left: 5 }
  expect Game.new(9, third).week_to_resume() == third
  expect players.play(9, :idle, week: third).week_to_resume() == third
  expect calm_week(9, third).week_to_resume() == Week { number: 4, left: 9 }
  expect calm_week(9, Week { number: 4, left: 9 }).week_to_resume() is none
}
