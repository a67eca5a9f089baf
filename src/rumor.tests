// Ada starts it. She's friends with Bert, who is friends with Cora.
fn rumor_from_ada() -> Rumor {
  Rumor.new(Friendships { pairs: [(:ada, :bert), (:cora, :bert)] }, :ada)
}

test "the rumor passes from friend to friend, and each remembers who told them" {
  var rumor = rumor_from_ada()
  rumor.frighten(:bert, :told_by(:ada), 5)
  rumor.frighten(:cora, :told_by(:bert), 9)
  expect rumor.belief(:cora) == :worried
  expect rumor.first_hearing(:cora) == Hearing { who: :cora, source: :told_by(:bert), at: 9 }
  expect rumor.tale_of(:ada) == Tale { beginning: :misreading, retellings: 0 }
  expect rumor.tale_of(:cora) == Tale { beginning: :misreading, retellings: 2 }
  expect rumor.first_hearing(:dot) is none and rumor.tale_of(:dot) is none
}

test "a witness begins a new tale, and keeps to it even if they're told the story later" {
  var rumor = rumor_from_ada()
  rumor.frighten(:bert, :basket_of(:ada), 1)
  rumor.calm(:bert)
  rumor.frighten(:bert, :told_by(:ada), 2)
  rumor.frighten(:cora, :told_by(:bert), 3)
  expect rumor.tale_of(:bert) == Tale { beginning: :basket_of(:ada), retellings: 0 }
  expect rumor.tale_of(:cora) == Tale { beginning: :basket_of(:ada), retellings: 1 }
}

test "it isn't told to a stranger, or by someone who doesn't believe it" {
  var rumor = rumor_from_ada()
  rumor.frighten(:cora, :told_by(:ada), 1)
  rumor.frighten(:cora, :told_by(:bert), 1)
  rumor.calm(:ada)
  rumor.frighten(:bert, :told_by(:ada), 1)
  expect not rumor.believes(:bert) and not rumor.believes(:cora)
}

test "a stranger's basket can frighten, if its owner ever believed" {
  var rumor = rumor_from_ada()
  rumor.calm(:ada)
  rumor.frighten(:gus, :basket_of(:ada), 1)
  rumor.frighten(:flo, :basket_of(:bert), 1)
  expect rumor.believes(:gus) and not rumor.believes(:flo)
}

test "fear rises and falls a step at a time, and a relapse has a source of its own" {
  var rumor = rumor_from_ada()
  rumor.frighten(:ada, :sign(:thin_shelves), 1)
  expect rumor.belief(:ada) == :frantic and rumor.hearings.size == 1
  rumor.calm(:ada)
  expect rumor.belief(:ada) == :worried
  rumor.calm(:ada)
  expect rumor.belief(:ada) == :reassured
  rumor.frighten(:ada, :sign(:short_ledger), 2)
  expect rumor.hearings.map(hearing => hearing.source) == [:misreading, :sign(:short_ledger)]
  expect rumor.first_hearing(:ada)?.source == :misreading
}

test "the retraction follows friendships from the original teller, and nothing undoes it" {
  var rumor = rumor_from_ada()
  rumor.pass_retraction(:ada, :bert, 1)
  rumor.retract(2)
  rumor.pass_retraction(:ada, :cora, 3)
  rumor.pass_retraction(:ada, :bert, 4)
  rumor.pass_retraction(:bert, :ada, 5)
  expect rumor.retractions
    == [Retraction { who: :ada, from: none, at: 2 }, Retraction { who: :bert, from: :ada, at: 4 }]
  rumor.frighten(:bert, :sign(:thin_shelves), 6)
  expect rumor.belief(:bert) == :set_right and rumor.belief(:cora) == :unaware
}
