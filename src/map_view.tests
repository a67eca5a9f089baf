import ./app { App }
import ./scenes { through_16_weeks }
import ./screens { on_map, press, screen_after }

test "the sack shows on the map and in the status bar" {
  expect screen_after("s").contains("@S") and screen_after("s").contains("Shelves 68+6 in sack")
}

test "a believer is drawn over someone calm on the same spot" {
  var app = App.new(179)
  screen = press(edit app, "zzz")
  expect screen.starts_with("Monday 11:00") and screen.contains("11 of 16 believe it")
  expect screen.lines()[13].contains("DOBe")

  drawn = Person.all.map(person => on_map(screen, app.game.town.position(person)))
  expect Set.of(drawn).count(letters => letters == letters.upper_ascii()) == 11
}

// Checks what's drawn where each person stands, and returns whom a believer was drawn over.
fn check_map(screen: Str, app: App) -> List<Text> {
  (town, partner, leads) = (app.game.town, app.partner(), app.game.leads())
  var covered = List<Text>()
  for person in Person.all {
    spot = town.position(person)
    letters = on_map(screen, spot)
    expect letters.starts_with("@") == (spot == app.game.at)
    if spot == app.game.at { continue }

    here = Person.all.filter(other => town.position(other) == spot)
    believers = here.filter(other => town.rumor.believes(other))
    expect (letters == letters.upper_ascii()) == not believers.is_empty()

    choices = if believers.is_empty() { here } else { believers }
    drawn = choices.first_where(other => other == partner)
      else choices.last_where(other => leads.has(other))
      else choices[choices.size - 1]
    expect letters.upper_ascii() == drawn.title[..2].upper_ascii()
    if person == drawn or believers.is_empty() { continue }
    mood = if believers.has(person) { "believing" } else { "calm" }
    role = if person == partner { "partner" } else if leads.has(person) { "lead" } else { "other" }
    covered.push("{mood} {role}")
  }

  covered
}

test "all through 16 weeks, the map shows a believer wherever one stands" {
  set_time_limit(120s)
  var covered = Set<Text>()
  through_16_weeks((screen, app) => covered.extend(check_map(screen, app)))
  expect covered
    == Set.of(["calm partner", "calm lead", "calm other", "believing lead", "believing other"])
}
