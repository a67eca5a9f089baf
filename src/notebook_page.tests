import ./screens { screen_after }

test "a line of the notebook has a person's mood, nature and source, and what's spent on them" {
  expect screen_after("alan").contains("Percy reassured discreet Ned            ledger      ")
}
