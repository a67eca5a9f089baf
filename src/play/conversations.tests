// Asking people, and showing them the ledger or the sack, played through the screen.
import ../app { App }
import ../month { Week }
import ../people { Person }
import ../scenes { calm_monday, walk_to }
import ../screens { down, keys_of, news, press, screen_after, sidebar_words }
import ../script
import ../stories

// Asking.

test "the example in README.md runs as shown" {
  var app = App.new(9)
  app.page = :help
  start = press(edit app, "\r")
  expect start.starts_with("Monday 8:00") and start.contains("6 of 16 believe it")
  expect start.contains("▸ Kit ")

  kit = press(edit app, "a")
  expect kit.contains("? Flo, says Kit")
    and news(kit).ends_with(
      `Kit: "Not a word of a lie! They say the navy is out looking for the sugar fleet. I had it `
        + `from Flo."`
    )

  walked = press(edit app, down.repeat(3))
  expect walked.starts_with("Monday 8:20") and walked.contains("▸ Hetty ")
  expect app.game.town.basket(:kit) == 2

  hetty = press(edit app, "a")
  expect hetty.contains("? Mabel, says Hetty")
    and news(hetty).ends_with(
      `Hetty: "My lodgers will give notice! They say the sugar cart is in a ditch. I had it from `
        + `Mabel."`
    )

  calmed = press(edit app, "l")
  expect calmed.starts_with("Monday 8:40") and calmed.contains("5 of 16 believe it")
  expect news(calmed).ends_with(`Hetty: "Well, it does add up. I'll buy what I need and no more."`)
}

test "there's nobody to ask in an empty street" {
  screen = screen_after(down.repeat(3) + "a", town_number: 1)
  expect screen.contains("Nobody within reach") and screen.contains("Monday 8:15")
}

test "a customer who is kept talking all day still shops before closing time" {
  screen = screen_after("a".repeat(120), town_number: 9)
  expect screen.contains("Tuesday 8:00") and screen.contains("Used 16")
  expect not screen.contains("13 to spare")
}

test "the original teller is evasive until somebody has named them" {
  var app = App.new(16)
  screen = press(edit app, keys_of("<<<<^^a"))
  expect news(screen)
    .contains(`Edgar: "Who told me? Oh, one hears things. Why, has somebody given you my name?"`)
  expect sidebar_words(screen).contains("? Edgar was evasive")
  notebook = press(edit app, "n")
  expect notebook.lines().any(line => line.starts_with("Edgar ") and line.contains("wouldn't say"))
}

test "the original teller who has taken it back would rather not be asked again" {
  var app = App.new(136)
  screen = press(edit app, keys_of("avvv<vv<^^^avvavv<^a^^^^vv>>>>>ala^al"))
  expect screen.starts_with("Monday 11:25")
  expect sidebar_words(screen)
    .contains("Mabel has taken it back, but word travels slowly. Calm the rest before they shop.")
  expect news(press(edit app, "a"))
    .contains(`Mabel: "Don't rub it in. I'm telling my friends as fast as I can."`)
}

// Holdouts.

test "the first customer gives a lead, once he has seen the ledger" {
  expect screen_after("").contains("▸ Percy  worried")
  expect screen_after("a").contains("Let me see your ledger first.")
  expect screen_after("ala").replace("\n", " ").contains("I had it from Ned.")
  expect screen_after("ala").contains("? Ned, says Percy")
}

test "a stubborn first customer who asks for a full sack talks when she comes back with one" {
  expect screen_after("a", town_number: 1).contains("Mabel: \"Come back with a full sack,")
  expect screen_after("asa", town_number: 1).contains("? Edgar, says Mabel")
}

test "a stubborn witness holds out for the sack without promising a teller's name" {
  var app = App.new(36)
  screen = press(edit app, keys_of("avv>svvl>p^^v^a"))
  expect app.game.town.rumor.first_hearing(:jonah)?.source == :basket_of(:lil)
  expect screen.contains("▸ Jonah  worried")
  expect screen.contains(`Jonah: "Come back with a full sack, and I'll tell you how I know."`)
}

test "a stubborn holdout is unmoved by the ledger, and will talk once she has the sack" {
  var app = App.new(1)
  expect sidebar_words(press(edit app, "a")).contains("? Mabel wants the sack")
  screen = press(edit app, "l")
  expect news(screen).contains(`Mabel: "Anyone can write numbers. I go by my own eyes."`)
  expect screen.contains("▸ Mabel  worried")
  expect sidebar_words(press(edit app, "s")).contains("? Mabel will talk now")
}

test "a holdout who had it from the ledger is ready to talk, having no name to give" {
  var app = App.new(33, Week { number: 4, left: 1 })
  screen = press(edit app, "z".repeat(12) + keys_of("vvvla^^sv"))
  expect screen.starts_with("Tuesday 11:00")
  expect news(screen).contains("Gus is ready to talk, if you ask again.")
  expect app.game.town.rumor.first_hearing(:gus)?.source == :sign(:short_ledger)
}

// Stories and tales.

// The words of the latest answer that this person gave.
fn last_answer(app: App, person: Person) -> Text {
  event = app.game.journal.last_where(event => event is :asked(who, _, _) and who == person)
  script.words(app.game, event else panic("she hasn't asked {person}"))
}

fn quotes_story(words: Str, town_number: Int) -> Bool {
  stories.of_week(town_number, 1).versions.any(version => words.contains(version))
}

test "a witness speaks of the basket, and someone who was told the story quotes it" {
  var app = App.new(94)
  screen = press(edit app, keys_of("a<<<<avavvv>a")).replace("\n", " ")
  (lil, flo) = (last_answer(app, :lil), last_answer(app, :flo))
  expect screen.contains(lil) and screen.contains(flo)
  expect flo.contains("They say the wholesaler has stopped the sugar. I had it from Edgar.")
  expect lil.contains("Hetty's basket") and not quotes_story(lil, 94)
}

test "someone who had it from a witness tells a taller tale of the same basket" {
  var app = App.new(151)
  screen = press(edit app, keys_of("a<<<<^a^^^tavvvva>>>>tata")).replace("\n", " ")
  (dot, kit) = (last_answer(app, :dot), last_answer(app, :kit))
  expect screen.contains(dot) and screen.contains(kit)
  expect kit.contains("Edgar") and kit.contains("I had it from Dot.") and not kit.contains("ants")
  expect dot.contains("Edgar's basket") and not dot.contains("ants")
}

test "someone whom her question frightened blames that, and quotes no story" {
  var app = calm_monday()
  walk_to(edit app, :cora)
  screen = press(edit app, "aa").replace("\n", " ")
  cora = last_answer(app, :cora)
  expect screen.contains(cora) and cora.contains("it was you who put it in my head!")
  expect not quotes_story(cora, 20)
}

// The ledger and the sack.

test "someone who has believed it doesn't deny that over the ledger" {
  var app = calm_monday()
  expect press(edit app, "l").contains(`Ned: "Very neat. I've stopped worrying, you know."`)
}

test "someone who hasn't believed it wasn't worried, and the news still says so once they are" {
  var app = App.new(36)
  said = `Jonah: "Very neat. I wasn't worried, you know."`
  screen = press(edit app, keys_of("avv>svvl"))
  expect screen.contains("▸ Jonah  unaware") and screen.contains(said)
  expect press(edit app, keys_of(">p^^v^a")).contains("▸ Jonah  worried")
  expect app.game.journal.any(event => script.words(app.game, event).ends_with(said))
}

test "with the sack she can't open the ledger, and can't put it down away from the shop" {
  var app = App.new(9)
  screen = press(edit app, "sl")
  expect screen.starts_with("Monday 8:05")
  expect news(screen)
    .ends_with("You can't open the ledger with a sack in your arms. Take it back first.")

  later = press(edit app, keys_of("vvs"))
  expect later.starts_with("Monday 8:25") and later.contains("@S")
  expect news(later).contains(`Hetty stares at the sack. "Why, there's plenty!"`)
  expect news(later)
    .ends_with("The sack is fetched and returned on the dotted paving outside the grocer's.")
}
