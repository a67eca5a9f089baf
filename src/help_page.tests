import ./screens { screen_after }

test "the opening page fits the screen" {
  expect screen_after("?").contains("ok the retraction") and not screen_after("?").contains("…")
}

test "the opening page explains the month" {
  page = screen_after("?").replace("\n", " ")
  expect page.contains("A month has four weeks") and page.contains("how to carry on.")
  expect page.contains("enter play")
}

test "the opening page explains p, and still has every key and the legend" {
  page = screen_after("?")
  lines = page.lines()
  for key in ["arrows", "a", "l", "s", "p", "Tab", "Space z"] {
    expect lines.count(line => line.starts_with(key.pad_end(9))) == 1
  }

  expect lines.any(line => line.contains("Pass it on.") and line.ends_with("who believes it."))
  expect lines[0].contains("PLENTY OF SUGAR") and lines[22].ends_with("ok the retraction")
  expect lines[23] == "enter play  q quit"
}
