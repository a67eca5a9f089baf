// The wait for Friday once nobody believes the rumor, played through the screen.
import ../scenes { calm_monday, calm_thursday, calm_wednesday, walk_to }
import ../screens { down, press }

// When it's offered.

test "she isn't offered Friday until the sack is back" {
  var app = calm_thursday(spare: 6, shoppers: 12)
  screen = press(edit app, "s")
  expect screen.contains("12+6 in sack (6 to spare)") and screen.contains("0 of 16 believe it")
  expect screen.contains("All is calm. Take the sack")
  expect not screen.replace("At this rate: 6 left on Friday", "").contains("Friday")
  expect press(edit app, "z").contains("Thursday 9:05")

  back = press(edit app, "s")
  expect back.contains("All is calm. Press z") and not back.contains("Take the sack")
  expect press(edit app, "z").contains("Friday 8:00") and app.game.town.ending() == :delivered
  expect press(edit app, "\r").starts_with("Town 1: plenty of sugar!")
}

test "she isn't offered Friday in a town that was calmed too late" {
  var app = calm_thursday(spare: -1, shoppers: 12)
  screen = press(edit app, "")
  expect screen.contains("(1 short)") and screen.contains("0 of 16 believe it")
  expect not app.game.has_sack() and screen.contains("z an hour")
}

test "her own question can start the rumor again in a calm town" {
  var app = calm_monday()
  walk_to(edit app, :cora)
  screen = press(edit app, "")
  expect screen.contains("▸ Cora   unaware") and screen.contains("All is calm")
  after = press(edit app, "a")
  expect after.contains("Cora turns pale.") and after.contains("▸ Cora   worried")
  expect not after.contains("All is calm")
}

// What doesn't spoil it.

test "thin shelves don't spoil the wait for Friday" {
  var app = calm_wednesday()
  expect press(edit app, "").contains("All is calm. Press z")
  expect press(edit app, "z").contains("Friday 8:00") and app.game.town.ending() == :delivered
  expect press(edit app, "\r").contains("bags: 2 on the shelves,")
}

test "a basket that's still on its way home doesn't spoil the wait for Friday" {
  var app = calm_monday()
  expect press(edit app, "z").contains("Friday 8:00") and app.game.town.ending() == :delivered
  screen = press(edit app, "\r" + down.repeat(30))
  expect screen.lines().any(line => line.starts_with("Never believed it:") and line.contains("Kit"))
  expect press(edit app, "").contains("bags: 12 on the shelves,")
}

test "picking up the sack doesn't lose a calm town, even as the last bags on show are sold" {
  var app = calm_thursday(spare: 5, shoppers: 3, at_counter: 2)
  screen = press(edit app, "")
  expect screen.contains("Shelves 8 (5 to spare)") and screen.contains("All is calm. Press z")
  expect press(edit app, "s").contains("sends a boy running") and app.game.town.ending() is none
  expect press(edit app, "z").contains("Friday 8:00") and app.game.town.ending() == :delivered
}

test "holding the sack doesn't frighten a calm town, though the shelves look nearly bare" {
  var app = calm_thursday(spare: 7, shoppers: 1)
  screen = press(edit app, "s")
  expect screen.contains("2+6 in sack (7 to spare)") and screen.contains("0 of 16 believe it")
  while app.game.town.sugar.shelves == 8 { app.perform(:wait) }
  later = press(edit app, "")
  expect later.contains("1+6 in sack (7 to spare)") and later.contains("0 of 16 believe it")
  expect press(edit app, "z".repeat(10)).contains("Friday 8:00")
    and app.game.town.sugar.shelves == 7
}

test "if she keeps the sack in a calm town, the grocer sends for it, and the shelves last" {
  var app = calm_thursday(spare: 6, shoppers: 12)
  _ = press(edit app, "s")
  while app.game.has_sack() { app.perform(:wait) }
  screen = press(edit app, "")
  expect screen.starts_with("Thursday")
  expect screen.contains("sends a boy running") and not screen.contains("@S")
  expect press(edit app, "z").contains("Friday 8:00")
  expect press(edit app, "\r").contains("6 on the shelves,")
}
