// How each town's rumor began, and how it grows in the telling.

pub data Story {
  sight: Text,  // what the original teller saw
  excuse: Text,
  versions: List<Text>,  // the first is theirs, and each retelling moves on to the next
}

const stories: List<Story> = [
  Story {
    sight: "the sugar shelf emptied for dusting",
    excuse: "I saw your sugar shelf quite empty on Saturday. There was a duster on it, I admit.",
    versions: [
      "the sugar shelf was empty on Saturday",
      "the shop is down to its last few bags",
      "the grocer is hiding sugar under his bed",
      "there's no sugar in the whole county",
      "there'll be none till Easter",
      "the King himself is taking his tea plain",
    ],
  },
  Story {
    sight: "the carter mending a wheel",
    excuse: "I saw the carter with a wheel off. It might have been his wheelbarrow.",
    versions: [
      "the sugar cart has a bad wheel",
      "the sugar cart is in a ditch",
      "the sugar cart went into the river",
      "the bridge is down, and the river runs sweet",
      "a whole sugar ship has sunk",
      "the navy is out looking for the sugar fleet",
    ],
  },
  Story {
    sight: "half of a torn telegram",
    excuse: "I found half a telegram that said NO MORE SUGAR. It may have been from a dentist.",
    versions: [
      "there's been a telegram about sugar",
      "the wholesaler has stopped the sugar",
      "the refinery is out on strike",
      "the refinery has burned down",
      "half of the city is stuck fast in toffee",
      "Parliament means to abolish pudding",
    ],
  },
  Story {
    sight: "an ant on the shop's step",
    excuse: "I saw an ant leaving your shop. It looked so disappointed.",
    versions: [
      "there are ants at the grocer's",
      "ants have got into the sugar",
      "ants have had the whole stockroom",
      "a plague of ants has eaten the beet crop",
      "the ants have reached the coast",
      "the army has been called out against the ants",
    ],
  },
]

pub fn of_town(number: Int) -> Story { stories[number.floor_mod(stories.size)] }

// The last version can't be topped, so later retellings repeat it.
pub fn Story.version(self, retellings: Size) -> Text {
  @versions[min(retellings, @versions.size - 1)]
}

expect of_town(-1).version(0) == "there are ants at the grocer's"
expect of_town(0).version(99) == "the King himself is taking his tea plain"
