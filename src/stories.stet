// How each town's rumor began, and how it and the witnesses' tales grow in the telling.
import ./rumor { Beginning, Tale }

pub data Story {
  sight: Text,  // what the original teller saw
  excuse: Text,
  versions: List<Text>,  // the first is theirs, and each retelling moves on to the next
}

const stories: List<Story> = [
  Story {
    sight: "the sugar shelf emptied for dusting",
    excuse: "I saw your sugar shelf quite empty on Saturday. There was a duster on it, I admit.",
    versions: [
      "the sugar shelf was empty on Saturday",
      "the shop is down to its last few bags",
      "the grocer is hiding sugar under his bed",
      "there's no sugar in the whole county",
      "there'll be none till Easter",
      "the King himself is taking his tea plain",
    ],
  },
  Story {
    sight: "the carter mending a wheel",
    excuse: "I saw the carter with a wheel off. It might have been his wheelbarrow.",
    versions: [
      "the sugar cart has a bad wheel",
      "the sugar cart is in a ditch",
      "the sugar cart went into the river",
      "the bridge is down, and the river runs sweet",
      "a whole sugar ship has sunk",
      "the navy is out looking for the sugar fleet",
    ],
  },
  Story {
    sight: "half of a torn telegram",
    excuse: "I found half a telegram that said NO MORE SUGAR. It may have been from a dentist.",
    versions: [
      "there's been a telegram about sugar",
      "the wholesaler has stopped the sugar",
      "the refinery is out on strike",
      "the refinery has burned down",
      "half of the city is stuck fast in toffee",
      "Parliament means to abolish pudding",
    ],
  },
  Story {
    sight: "an ant on the shop's step",
    excuse: "I saw an ant leaving your shop. It looked so disappointed.",
    versions: [
      "there are ants at the grocer's",
      "ants have got into the sugar",
      "ants have had the whole stockroom",
      "a plague of ants has eaten the beet crop",
      "the ants have reached the coast",
      "the army has been called out against the ants",
    ],
  },
]

pub fn of_town(number: Int) -> Story { stories[number.floor_mod(stories.size)] }

// The last version can't be topped, so later retellings repeat it.
pub fn Story.tell(self, tale: Tale) -> Text {
  versions = @versions_from(tale.beginning)
  versions[min(tale.retellings, versions.size - 1)]
}

// A witness's tale starts in their own words, and every version of it shows what began it.
fn Story.versions_from(self, beginning: Beginning) -> List<Text> {
  match beginning {
    :misreading => @versions
    :basket_of(owner) => [
      "I saw {owner.title}'s basket, and it was heavy with sugar",
      "{owner.title} can hardly lift that basket for sugar",
      "{owner.title}'s basket broke under the weight of the sugar",
      "it took two men and a pony to get {owner.title}'s basket home",
    ]
    :sign(:thin_shelves) => [
      "I saw the grocer's shelves, and the sugar is getting low",
      "there are gaps all along the grocer's shelves",
      "there's nothing on the grocer's shelves but cobwebs",
      "the grocer has chopped up his shelves for firewood",
    ]
    :sign(:short_ledger) => [
      "I saw the grocer's ledger, and the sugar won't last",
      "the grocer's own ledger doesn't add up",
      "the grocer's ledger is red ink from cover to cover",
      "the bank manager read the grocer's ledger and fainted",
    ]
    :sign(:your_question) => [
      "the grocer's assistant asked me a very odd question about sugar",
      "the grocer's assistant is asking everyone questions about sugar",
      "the constable is asking questions about the missing sugar",
      "Scotland Yard is asking questions about a sugar robbery",
    ]
  }
}

expect of_town(-1).tell(Tale { beginning: :misreading }) == "there are ants at the grocer's"

expect of_town(0).tell(Tale { beginning: :misreading, retellings: 99 })
  == "the King himself is taking his tea plain"

test "a witness's tale grows with each of three tellings, and then it repeats" (
  number: Int,
  beginning: Beginning,
) {
  if beginning == :misreading { return }
  told = List.filled_by(16, retellings => of_town(number).tell(Tale { beginning, retellings }))
  expect Set.of(told[..4]).size == 4 and told[4..].all(version => version == told[3])
  for story in stories {
    expect not told.any(version => story.versions.any(other => version.contains(other)))
  }
}
