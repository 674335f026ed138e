import ./game { Game }
import ./samples

type Copier { game: Game, draft: Draft = Draft() }

fn Copier.new() -> Copier { Copier { game: Game(samples.puzzle_of(samples.easy)) } }

fn Copier.say(edit self, line: Str) -> Text { @draft.respond(@game.page(), line.words().list()) }

// Leaves the rest of the rows alone, and returns the check.
fn Copier.finish(edit self) -> Text {
  var reply = ""
  while not @draft.is_complete() { reply = @say("same") }
  reply
}

// Returns the lines of a check that come between the grid and the two that say what to type.
fn findings(check: Str) -> Text {
  lines = check.lines()
  lines[14..lines.size - 2].join("\n")
}

test "rows are typed one by one, by number or all at once" {
  var by_rows = Copier(), at_once = Copier()
  for row in 0..9 {
    expect by_rows.draft.prompt() == "copy {row + 1}"
    typed = samples.easy_solution[row * 9..row * 9 + 9]
    reply = by_rows.say(if row % 2 == 0 { typed } else { "row {row + 1} {typed}" })
    expect (reply == "") == (row < 8)
  }

  for _ in 0..each(0, 3, 9) { _ = at_once.say("same") }
  expect at_once.say(samples.easy_solution) == by_rows.say("show")
  expect at_once == by_rows and at_once.draft.prompt() == "copy check"
}

test "a line that omits or alters a printed digit is refused, naming the first" {
  var copier = Copier()
  for _ in 0..2 { _ = copier.say("same") }
  before = copy copier
  (line, square) = each(
    (".89....6.", "r3c2"),
    (".98......", "r3c8"),
    ("row 2 6..194...", "r2c6"),
    (samples.easy[..80] + "1", "r9c9"),
  )
  expect copier.say(line).starts_with("{square} is printed") and copier == before
}

test "any other line leaves the rows as they were" {
  var copier = Copier()
  _ = copier.say("534.7....")
  if each(true, false) { _ = copier.finish() }
  before = copy copier
  line = each("6..195..", "row 1 same", "row 0 53..7....", "same same", "copy", "help", "show")
  expect copier.say(line) != "" and copier == before
}

test "a row can't be skipped, and there's no tenth" {
  var copier = Copier()
  expect copier.say("row 2 6..195...") == "Row 1 comes first."
  _ = copier.finish()
  expect copier.say(each("same", "53..7....")).starts_with("I have all nine rows.")
}

test "the check shows the grid as it would become, and what's new, changed and emptied" {
  var copier = Copier()
  for (square, writing) in [
    (2, Writing.pencil([1, 2])),
    (3, Writing.pen(6)),
    (5, Writing.pen(2)),
    (6, Writing.pencil([1, 9])),
    (7, Writing.pen(1)),
    (72, Writing.pen(3)),
  ] {
    copier.game.play(Move { square, writing })
  }

  _ = copier.say("5 3 1 | 6 7 8 | 0 _ 2")
  row = "r1 | [5] [3]  1  |  6  [7]  8  |  *   .   2  |"
  expect copier.say("show").contains(row)

  check = copier.finish()
  expect check.contains(row) and check.contains("r9 |  3   .   .  |")
  expect findings(check) == """
    * Pencil marks: r1c7(1,9)
    New: r1c3 and r1c9.
    Changed: r1c6.
    Emptied: r1c8.
    """
}

test "the check warns of each copied digit that would repeat, and of no other" {
  var copier = Copier()
  copier.game.play(Move { square: 8, writing: :pen(4) })
  copier.game.play(Move { square: 74, writing: :pen(4) })
  _ = copier.say("53427.2..")
  expect findings(copier.finish()) == """
    New: r1c3, r1c4 and r1c7.
    Emptied: r1c9.
    Careful: r1c3 repeats r9c3.
    Careful: r1c4 repeats r1c7.
    Careful: r1c7 repeats r1c4.
    """

  expect findings(copier.say("row 1 53..7...4")) == "No square would change."
}

test "no line makes it panic" (lines: List<Text>) {
  var copier = Copier()
  for line in lines { _ = copier.say(line) }
}
