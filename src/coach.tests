import ./game as games
import ./samples

type Solver { game: Game, mode: Mode = :play }

fn Solver.new(printed: Str = samples.easy) -> Solver {
  Solver { game: Game(samples.puzzle_of(printed)) }
}

fn Solver.say(edit self, line: Str) -> Text { respond(edit @game, edit @mode, line.words().list()) }

// Writes the right digit in each empty square of the easy puzzle, and returns the last reply.
fn Solver.finish(edit self) -> Text {
  var reply = ""
  for square in 0..81 {
    if @game.digits()[square] is none {
      reply = @say("{grid.name(square)} {Char(samples.easy_solution[square])}")
    }
  }

  reply
}

// ## Moves

test "a wrong digit gets the same answer as a right one" {
  var solver = Solver()
  digit = each(1, 2, 4)
  expect solver.say("r1c3 {digit}") == "Move 1: {digit} in r1c3."
  expect solver.say("show").contains("r1 | [5] [3]  {digit}  |")
}

test "a digit that visibly repeats is kept, with a warning" {
  var solver = Solver()
  expect solver.say("r1c3 7") == "Move 1: 7 in r1c3. Careful: r1c5 has the same digit."
  expect solver.game.writing(2) == :pen(7)
}

test "a printed digit can't be touched" {
  var solver = Solver()
  expect solver.say(each("r1c1 4", "r1c1 5", "erase r1c1", "pencil r1c1 12", "row 1 .3..7...."))
    .contains("printed")
  expect solver.game == Solver().game
}

test "undo brings back what a move replaced" {
  var solver = Solver()
  expect solver.say("undo") == "There's no move to take back."
  for line in ["r1c3 1", "r1c3 2", "erase r1c3"] { _ = solver.say(line) }
  expect solver.say("moves") == "Move 1: 1 in r1c3\nMove 2: 2 in r1c3\nMove 3: r1c3 emptied"
  expect solver.say("undo") == "Took back move 3: r1c3 emptied."
  expect solver.game.writing(2) == :pen(2)
}

test "only a grid that's all right is called complete" {
  var solver = Solver()
  _ = solver.say("r1c3 1")
  expect solver.finish().contains("The grid is full, but")
  expect solver.say("r1c3 4").contains("Well done")
}

test "a game stops taking moves at its quota" {
  var solver = Solver()
  for _ in 0..games.max_moves { expect solver.say("erase r1c3").starts_with("Move") }
  expect solver.say("r1c3 4").contains("as many moves as I can keep")
}

// ## Pencil marks

test "pencil marks are shown, and crossed out one by one" {
  var solver = Solver()
  expect solver.say("pencil r1c3 4 1 2") == "Move 1: 1, 2 or 4 pencilled in r1c3."
  expect solver.say("cross r1c3 9") == "The pencil marks in r1c3 are 1, 2 and 4."
  expect solver.say("cross r1c3 4") == "Move 2: 1 or 2 pencilled in r1c3."
  expect solver.say("show").ends_with("* Pencil marks: r1c3(1,2)")
  expect solver.say("cross r1c3 12") == "Move 3: r1c3 emptied."
  expect solver.say("cross r1c3 1") == "r1c3 has no pencil marks."
}

test "pen replaces pencil, and pencil doesn't replace pen" {
  var solver = Solver()
  for line in ["pencil r1c3 14", "r1c3 4", "pencil r1c3 12"] { _ = solver.say(line) }
  expect solver.game.writing(2) == :pen(4)
}

// ## Hints

fn Solver.whole_hint(edit self) -> List<Text> { ["hint", "more", "more"].map(line => @say(line)) }

fn has_digit(text: Str) -> Bool { text.bytes.any(byte => byte.is_digit()) }

test "a hint names an area, then a technique, and only then a digit, which it doesn't write" {
  var solver = Solver()
  levels = solver.whole_hint()
  expect levels[0].starts_with("Look at the top-middle box.") and not has_digit(levels[0])
  expect levels[1].starts_with("Try cross-hatching.") and not has_digit(levels[1])
  expect levels[2].ends_with("So r1c6 is 8.")
  expect solver == Solver()
}

test "asking for help again and again doesn't go deeper" {
  var solver = Solver()
  for _ in 0..4 {
    expect solver.say("help").starts_with("Look at the top-middle box.")
  }
}

test "a move or going back ends a hint" {
  var solver = Solver()
  for line in ["r5c5 5", "hint", "more"] { _ = solver.say(line) }
  _ = solver.say(each("back", "r1c3 4", "pencil r1c3 4", "erase r5c5", "undo"))
  expect solver.say("more").starts_with("There's no hint under way.")
}

test "a look at the grid or a slip of the finger doesn't end a hint" {
  var solver = Solver()
  for line in ["hint", "show", "moer", "r1c1 4"] { _ = solver.say(line) }
  expect solver.say("more").starts_with("Try cross-hatching.")
}

test "a hint is the same whatever wrong digits and pencil marks there are" (slips: List<Move>) {
  var solver = Solver()
  for slip in slips {
    if samples.easy[slip.square] != '.' { continue }
    if slip.writing == :pen(Int(samples.easy_solution[slip.square] - '0')) { continue }
    solver.game.play(slip)
  }

  var careful = Solver()
  (told, expected) = (solver.whole_hint(), careful.whole_hint())
  expect told[0].ends_with(expected[0]) and not has_digit(told[0])
  expect told[1..] == expected[1..]
}

test "a hint warns of a wrong digit" {
  var solver = Solver()
  digit = each(1, 4)
  _ = solver.say("r1c3 {digit}")
  expect solver.say("hint").contains("is wrong") == (digit != 4)
}

// Takes the rest of a hint, and writes the digit if it ends by giving one.
fn Solver.follow_hint(edit self) {
  expect not has_digit(@say("more"))
  reasoning = @say("more")
  ending = reasoning.lines().last() else panic("there's no reasoning")
  if ending.trim_suffix(".").words().list() is ["So", square, "is", digit] {
    _ = @say("{square} {digit}")
  }
}

test "what a hint rules out is remembered only once it has been explained" {
  var solver = Solver(samples.moderate)
  loop {
    _ = solver.say("hint")
    if solver.mode is :hint(step, _) and step.technique is :pointing { break }
    solver.follow_hint()
  }

  first = copy solver.mode
  for line in ["more", "back", "hint"] { _ = solver.say(line) }
  expect solver.mode == first and not solver.say("show").contains("Ruled out")

  solver.follow_hint()
  _ = solver.say("hint")
  expect solver.mode != first and solver.say("show").contains("Ruled out by hints: r")
}
