// How each week's rumor began, and how it and the witnesses' tales grow in the telling.
import ./month { WeekNumber }
import ./rumor { Beginning, Tale }

pub data Story {
  sight: Text,  // what the original teller saw
  excuse: Text,
  versions: List<Text>,  // the first is theirs, and each retelling moves on to the next
}

const stories: List<Story> = [
  Story {
    sight: "the sugar shelf emptied for dusting",
    excuse: "I saw your sugar shelf quite empty on Saturday. There was a duster on it, I admit.",
    versions: [
      "the sugar shelf was empty on Saturday",
      "the shop is down to its last few bags",
      "the grocer is hiding sugar under his bed",
      "there's no sugar in the whole county",
      "there'll be none till Easter",
      "the King himself is taking his tea plain",
      "the Crown Jewels have been pawned for one lump",
      "the last lump in England is under guard in the Tower",
      "the last lump has been stolen by the French",
      "there's not a grain of sugar left on earth",
    ],
  },
  Story {
    sight: "the carter mending a wheel",
    excuse: "I saw the carter with a wheel off. It might have been his wheelbarrow.",
    versions: [
      "the sugar cart has a bad wheel",
      "the sugar cart is in a ditch",
      "the sugar cart went into the river",
      "the bridge is down, and the river runs sweet",
      "a whole sugar ship has sunk",
      "the navy is out looking for the sugar fleet",
      "the navy has gone down with the sugar fleet",
      "the whole Channel has turned to syrup",
      "whales are stuck in syrup from here to Norway",
      "the Atlantic has set, and you can walk to New York",
    ],
  },
  Story {
    sight: "half of a torn telegram",
    excuse: "I found half a telegram that said NO MORE SUGAR. It may have been from a dentist.",
    versions: [
      "there's been a telegram about sugar",
      "the wholesaler has stopped the sugar",
      "the refinery is out on strike",
      "the refinery has burned down",
      "half of the city is stuck fast in toffee",
      "Parliament means to abolish pudding",
      "it's to be six months in prison for owning a bun",
      "the Archbishop has been arrested with a trifle",
      "the pastry cooks have risen and are marching on London",
      "the government has fallen, and a baker is on the throne",
    ],
  },
  Story {
    sight: "an ant on the shop's step",
    excuse: "I saw an ant leaving your shop. It looked so disappointed.",
    versions: [
      "there are ants at the grocer's",
      "ants have got into the sugar",
      "ants have had the whole stockroom",
      "a plague of ants has eaten the beet crop",
      "the ants have reached the coast",
      "the army has been called out against the ants",
      "the army has surrendered to the ants",
      "the ants have taken London",
      "the Queen of the ants has moved into the Palace",
      "the ants have annexed the Empire for its sugar",
    ],
  },
]

// Each week moves on to the next story.
pub fn of_week(town_number: Int, week_number: WeekNumber) -> Story {
  first = town_number.floor_mod(stories.size)
  stories[(first + week_number - 1) % stories.size]
}

// The last version can't be topped, so later retellings repeat it.
pub fn Story.tell(self, tale: Tale) -> Text {
  versions = @versions_from(tale.beginning)
  versions[min(tale.retellings, versions.size - 1)]
}

// A witness's tale starts in their own words, and every version of it shows what began it.
fn Story.versions_from(self, beginning: Beginning) -> List<Text> {
  match beginning {
    :misreading => @versions
    :basket_of(owner) => [
      "I saw {owner.title}'s basket, and it was heavy with sugar",
      "{owner.title} can hardly lift that basket for sugar",
      "{owner.title}'s basket broke under the weight of the sugar",
      "it took two men and a pony to get {owner.title}'s basket home",
    ]
    :sign(:thin_shelves) => [
      "I saw the grocer's shelves, and the sugar is getting low",
      "there are gaps all along the grocer's shelves",
      "there's nothing on the grocer's shelves but cobwebs",
      "the grocer has chopped up his shelves for firewood",
    ]
    :sign(:short_ledger) => [
      "I saw the grocer's ledger, and the sugar won't last",
      "the grocer's own ledger doesn't add up",
      "the grocer's ledger is red ink from cover to cover",
      "the bank manager read the grocer's ledger and fainted",
    ]
    :sign(:your_question) => [
      "the grocer's assistant asked me a very odd question about sugar",
      "the grocer's assistant is asking everyone questions about sugar",
      "the constable is asking questions about the missing sugar",
      "Scotland Yard is asking questions about a sugar robbery",
    ]
  }
}

expect of_week(-1, 1).tell(Tale { beginning: :misreading }) == "there are ants at the grocer's"

expect of_week(0, 1).tell(Tale { beginning: :misreading, retellings: 99 })
  == "there's not a grain of sugar left on earth"

test "a month has four different stories, and a chain of ten never repeats a version" (
  number: Int,
) {
  var sights = Set<Text>(), told = Set<Text>()
  for week_number in 1..=4 {
    story = of_week(number, week_number)
    sights.add(story.sight)
    for retellings in 0..10 {
      told.add(story.tell(Tale { beginning: :misreading, retellings }))
    }
  }

  expect sights.size == 4 and told.size == 40
}

test "a witness's tale grows with each of three tellings, and then it repeats" (
  number: Int,
  beginning: Beginning,
) {
  if beginning == :misreading { return }
  told = List.filled_by(16, retellings => of_week(number, 1).tell(Tale { beginning, retellings }))
  expect Set.of(told[..4]).size == 4 and told[4..].all(version => version == told[3])
  for story in stories {
    expect not told.any(version => story.versions.any(other => version.contains(other)))
  }
}
