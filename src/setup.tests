import ./samples

fn Setup.say(edit self, line: Str) -> Text { @respond(line.words().list()) }

test "nine rows make a puzzle, which is checked after the last" {
  var setup = Setup()
  for row in 0..8 {
    expect setup.prompt() == "row {row + 1}"
    expect setup.say(samples.easy[row * 9..row * 9 + 9]) == ""
  }

  expect setup.checked is none
  expect setup.say("0 0 0 | _ 8 _ | . 7 9").contains("exactly one solution")
  expect setup.checked == samples.puzzle_of(samples.easy)
  expect setup.say(".........").contains("all nine rows")
}

test "a corrected row is checked again" {
  var setup = Setup()
  expect setup.say(samples.easy).contains("exactly one solution")
  expect setup.say("row 1 53..7...5").contains("r1c1 and r1c9 have the same digit")
  expect setup.checked is none
  expect setup.say("row 1 531.7....").contains("no solution")
  expect setup.say("row 1 53..7....").contains("exactly one solution")
  expect setup.checked == samples.puzzle_of(samples.easy)
}

test "rows can be typed by number, and correcting one leaves the others" {
  var setup = Setup()
  mistyped = each(0..9)
  for row in 0..9 {
    typed = if row == mistyped { "11......." } else { samples.easy[row * 9..row * 9 + 9] }
    _ = setup.say("row {row + 1} {typed}")
  }

  expect setup.checked is none
  _ = setup.say("row {mistyped + 1} {samples.easy[mistyped * 9..mistyped * 9 + 9]}")
  expect setup.checked == samples.puzzle_of(samples.easy)
}

test "a line that isn't a row changes nothing" {
  var setup = Setup()
  line = each("53..7...", "53..7.....", "hello", "row 2 53..7....", "row 0 53..7....", "row 1 5")
  expect setup.say(line) != ""
  expect setup == Setup()
}

test "no line makes it panic" (lines: List<Text>) {
  var setup = Setup()
  for line in lines { _ = setup.say(line) }
}
