fn answer_in_words(belief: Belief, answer: Answer) -> Text {
  words(Game.new(1), :asked(:flo, belief, answer))
}

test "an answer names its source, and nobody else" {
  (source, ending) = each(
    (Source.told_by(:ada), "I had it from Ada."),
    (:told_by(:percy), "I had it from Percy."),
    (:basket_of(:gus), "I saw Gus's basket."),
    (:sign(:thin_shelves), "I saw your shelves with my own eyes."),
    (:sign(:short_ledger), "It was in your own ledger."),
    (:sign(:your_question), "it was you who put it in my head!"),
  )

  said = answer_in_words(each(Belief.all), :names(source))
  expect said.starts_with("Flo: ") and said.ends_with("{ending}\"")
  for other in Person.all {
    expect said.contains(other.title) == (other == :flo or source.person() == other)
  }
}

// They may well have been told, within her earshot, and have shrugged it off.
test "someone who never believed it doesn't claim that nobody told them" {
  expect answer_in_words(:unaware, :knows_nothing)
    == `Flo: "Short of sugar? I never thought so. Good drying weather, isn't it?"`
  expect answer_in_words(:set_right, :knows_nothing).starts_with(`Flo: "I never thought so,`)
}
