import random
import ./game as games
import ./notebook { Action, Notebook }
import ./samples
import ./skeptic { Paper }
import ./textbook
import ./wording { advised_move, has_digit }

type Solver { game: Game, mode: Mode = :play }

fn Solver.new(printed: Str = samples.easy) -> Solver {
  Solver { game: Game(samples.puzzle_of(printed)) }
}

fn Solver.say(edit self, line: Str) -> Text { respond(edit @game, edit @mode, line.words().list()) }

// Writes the right digit in each empty square of the easy puzzle, and returns the last reply.
fn Solver.finish(edit self) -> Text {
  var reply = ""
  for square in 0..81 {
    if @game.digits()[square] is none {
      reply = @say("{grid.name(square)} {Char(samples.easy_solution[square])}")
    }
  }

  reply
}

// ## Moves

test "a wrong digit gets the same answer as a right one" {
  var solver = Solver()
  digit = each(1, 2, 4)
  expect solver.say("r1c3 {digit}") == "Move 1: {digit} in r1c3."
  expect solver.say("show").contains("r1 | [5] [3]  {digit}  |")
}

test "in every square, the reply to a move says only what can be seen on the paper" {
  fresh = Solver()
  for square in 0..81 {
    if samples.easy[square] != '.' { continue }
    name = grid.name(square)
    for digit in 1..=9 {
      var solver = copy fresh
      expect solver.say("pencil {name} {digit}") == "Move 1: {digit} pencilled in {name}."
      expect solver.say("cross {name} {digit}") == "Move 2: every mark crossed out in {name}."

      twin = grid.all_squares().first_where(other => {
        fresh.game.puzzle.printed[other] == digit and textbook.are_neighbors(square, other)
      })

      warning = twin.map(other => " Careful: {grid.name(other)} has the same digit.") else ""
      expect solver.say("{name} {digit}") == "Move 3: {digit} in {name}.{warning}"
      expect solver.say("erase {name}") == "Move 4: {name} emptied."
      expect solver.say("undo") == "Took back move 4: {name} emptied."
      expect solver.say("undo") == "Took back move 3: {digit} in {name}."
    }
  }
}

test "a digit that visibly repeats is kept, with a warning" {
  var solver = Solver()
  expect solver.say("r1c3 7") == "Move 1: 7 in r1c3. Careful: r1c5 has the same digit."
  expect solver.game.writing(2) == :pen(7)
}

test "a printed digit can't be touched" {
  var solver = Solver()
  expect solver.say(each("r1c1 4", "r1c1 5", "erase r1c1", "pencil r1c1 12", "row 1 .3..7...."))
    .contains("printed")
  expect solver.game == Solver().game
}

test "undo brings back what a move replaced" {
  var solver = Solver()
  expect solver.say("undo") == "There's no move to take back."
  for line in ["r1c3 1", "r1c3 2", "erase r1c3"] { _ = solver.say(line) }
  expect solver.say("moves") == "Move 1: 1 in r1c3\nMove 2: 2 in r1c3\nMove 3: r1c3 emptied"
  expect solver.say("undo") == "Took back move 3: r1c3 emptied."
  expect solver.game.writing(2) == :pen(2)
}

test "only a grid that's all right is called complete" {
  var solver = Solver()
  _ = solver.say("r1c3 1")
  expect solver.finish().contains("The grid is full, but")
  expect solver.say("r1c3 4").contains("Well done")
}

test "a game stops taking moves at its quota" {
  var solver = Solver()
  for _ in 0..games.max_moves { expect solver.say("erase r1c3").starts_with("Move") }
  expect solver.say("r1c3 4").contains("as many moves as I can keep")
}

test "undo takes back a whole copy, and only that copy" {
  var solver = Solver()
  _ = solver.say("pencil r1c3 12")
  before = copy solver
  solver.game.play_copy([
    Move { square: 2, writing: :pen(1) },
    Move { square: 3, writing: :pen(6) },
  ])
  solver.game.play_copy([Move { square: 3, writing: :blank }])
  _ = solver.say("r1c6 8")
  expect solver.say("moves") == """
    Move 1: 1 or 2 pencilled in r1c3
    Move 2: 1 in r1c3 (copied)
    Move 3: 6 in r1c4 (copied)
    Move 4: r1c4 emptied (copied)
    Move 5: 8 in r1c6
    """

  expect solver.say("undo") == "Took back move 5: 8 in r1c6."
  expect solver.say("undo") == "Took back move 4: copied from your paper."
  expect solver.say("undo") == "Took back moves 2 to 3: copied from your paper."
  expect solver == before
}

// ## Pencil marks

test "pencil marks are shown, and crossed out one by one" {
  var solver = Solver()
  expect solver.say("pencil r1c3 4 1 2") == "Move 1: 1, 2 or 4 pencilled in r1c3."
  expect solver.say("cross r1c3 9") == "The pencil marks in r1c3 are 1, 2 and 4."
  expect solver.say("cross r1c3 4") == "Move 2: 1 or 2 pencilled in r1c3."
  expect solver.say("show").ends_with("* Pencil marks: r1c3(1,2)")
  expect solver.say("cross r1c3 12") == "Move 3: every mark crossed out in r1c3."
  expect solver.say("show").ends_with("* Pencil marks: r1c3(none)")
  expect solver.say("cross r1c3 1") == "Every pencil mark in r1c3 is already crossed out."
  expect solver.say("erase r1c3") == "Move 4: r1c3 emptied."
  expect solver.say("cross r1c3 1") == "r1c3 has no pencil marks."
}

test "pen replaces pencil, and pencil doesn't replace pen" {
  var solver = Solver()
  for line in ["pencil r1c3 14", "r1c3 4", "pencil r1c3 12"] { _ = solver.say(line) }
  expect solver.game.writing(2) == :pen(4)
}

test "marks that are refused make no move, and erasing an empty square makes one" {
  var solver = Solver()
  expect solver.say("pencil r1c3 1,2,4") == "Move 1: 1, 2 or 4 pencilled in r1c3."
  expect solver.say("cross r1c3 19") == "The pencil marks in r1c3 are 1, 2 and 4."
  expect solver.say("pencil r1c3 9") == "Move 2: 9 pencilled in r1c3."
  _ = solver.say("r1c3 4")
  expect solver.say("pencil r1c3 12") == "r1c3 has a digit in pen. Erase that first."
  expect solver.say("cross r1c3 4") == "r1c3 has no pencil marks."
  expect solver.say("erase r1c4") == "Move 4: r1c4 emptied."
}

// ## Hints

fn Solver.whole_hint(edit self) -> List<Text> { ["hint", "more", "more"].map(line => @say(line)) }

fn Solver.step(self) -> Step {
  :hint(step, _, _) = @mode else panic("no hint is under way")
  step
}

test "a hint names an area, then a technique, and only then a digit, which it doesn't write" {
  var solver = Solver()
  levels = solver.whole_hint()
  expect levels[0].starts_with("Look at the top-middle box.") and not has_digit(levels[0])
  expect levels[1].starts_with("Try cross-hatching.") and not has_digit(levels[1])
  expect levels[2].ends_with("So r1c6 is 8.")
  expect solver == Solver()
}

test "asking for help again and again doesn't go deeper" {
  var solver = Solver()
  for _ in 0..4 {
    expect solver.say("help").starts_with("Look at the top-middle box.")
  }
}

test "a move or going back ends a hint" {
  var solver = Solver()
  for line in ["r5c5 5", "hint", "more"] { _ = solver.say(line) }
  _ = solver.say(each("back", "r1c3 4", "pencil r1c3 4", "erase r5c5", "undo"))
  expect solver.say("more").starts_with("There's no hint under way.")
}

test "a look at the grid or a slip of the finger doesn't end a hint" {
  var solver = Solver()
  for line in ["hint", "show", "moer", "r1c1 4"] { _ = solver.say(line) }
  expect solver.say("more").starts_with("Try cross-hatching.")
}

test "a hint is the same whatever wrong digits and pencil marks there are" (slips: List<Move>) {
  var solver = Solver()
  for slip in slips {
    if samples.easy[slip.square] != '.' { continue }
    if slip.writing == :pen(Int(samples.easy_solution[slip.square] - '0')) { continue }
    solver.game.play(slip)
  }

  var careful = Solver()
  (told, expected) = (solver.whole_hint(), careful.whole_hint())
  expect told[0].ends_with(expected[0]) and not has_digit(told[0])
  expect told[1..] == expected[1..]
}

test "a hint warns of a wrong digit" {
  var solver = Solver()
  digit = each(1, 4)
  _ = solver.say("r1c3 {digit}")
  expect solver.say("hint").contains("is wrong") == (digit != 4)
}

const slip_warning: Text = "A digit that you've written is wrong, and \"rescue\" will find it. "
  + "My hints treat any such square as empty.\n"

test "the caution is given even when there's no hint" {
  var solver = Solver(samples.fiendish)
  _ = solver.say("r1c2 2")
  expect solver.say("hint")
    == "{slip_warning}None of the techniques that I know applies here, and I won't guess."
  expect solver.mode.prompt() == "play"
  expect solver.say("more").starts_with("There's no hint under way.")
}

test "in a full grid with one slip, a hint treats that square as the last" {
  var solver = Solver()
  for line in ["copy", "531" + samples.easy_solution[3..], "done"] { _ = solver.say(line) }
  levels = solver.whole_hint()
  expect levels[0].starts_with("{slip_warning}Look at the top-left box.")
  expect levels[1].starts_with("Look for a last square.")
  expect levels[2].ends_with("So r1c3 is 4.")
  expect solver.say("r1c3 4") == "Move 52: 4 in r1c3. That completes the puzzle. Well done!"
  expect solver.say("hint") == "The puzzle is complete, so there's nothing left to hint at."
}

// What another connection may do between two levels of a hint. In the easy puzzle, the first three
// are wrong digits, and the first hint is about r1c6.
const meddling: List<List<Text>> = [
  ["r1c3 1"],
  ["r1c6 2"],
  ["copy", "532{samples.easy[3..]}", "done"],
  ["r1c3 4"],
  ["r1c6 8"],
  ["pencil r1c4 2"],
  ["erase r1c3"],
  ["undo"],
  ["rescue", "mend"],
]

type Meddle = Int where 0 <= it < meddling.size

test "whatever others do during a hint, it has cautioned me exactly when a pen digit is wrong" (
  rounds: List<List<Meddle>>,
) {
  set_time_limit(120s)
  var solver = Solver(), other = Mode.play, was_cautioned = false
  solution = samples.grid_of(samples.easy_solution)
  for round in rounds {
    before = copy solver
    for line in round.flat_map(at => meddling[at]) {
      _ = respond(edit solver.game, edit other, line.words().list())
    }

    digits = solver.game.digits()
    has_slip = grid.all_squares().any(at => digits[at] is not none and digits[at] != solution[at])
    is_under_way = solver.mode.prompt() == "hint"
    reply = solver.say(if is_under_way { "more" } else { "hint" })
    if reply.contains("Look at") {
      // It doesn't begin again for nothing.
      if is_under_way and has_slip == was_cautioned {
        expect solver.game.trusted_board() != before.game.trusted_board()
      }

      was_cautioned = reply.contains("A digit that you've written is wrong")
    }

    expect was_cautioned == has_slip
  }
}

// Takes the rest of a hint, and writes the digit if it ends by giving one. Returns the reasoning.
fn Solver.follow_hint(edit self) -> Text {
  expect not has_digit(@say("more"))
  reasoning = @say("more")
  if advised_move(reasoning) is some(line) { _ = @say(line) }
  reasoning
}

test "what a hint rules out is remembered only once it has been explained" {
  var solver = Solver(samples.moderate)
  loop {
    _ = solver.say("hint")
    if solver.step().technique is :pointing { break }
    _ = solver.follow_hint()
  }

  first = copy solver.mode
  for line in ["more", "back", "hint"] { _ = solver.say(line) }
  expect solver.mode == first and not solver.say("show").contains("Ruled out")

  _ = solver.follow_hint()
  _ = solver.say("hint")
  expect solver.mode != first and solver.say("show").contains("Ruled out by hints: r")
}

test "a solver who finds a ruling-out step alone is told the way on" {
  var solver = Solver(samples.nearly_done)
  for lines in [List<Str>(), ["pencil r4c4 359", "cross r4c4 9"]] {
    for line in lines { expect solver.say(line).starts_with("Move") }
    expect solver.say("hint").starts_with("Look at the bottom-middle box.")
    expect solver.say("more").lines() == [
      "Try pointing. Some digit's places in the box all lie in one line.",
      "This step only rules digits out. If you find it yourself, still type \"more\", so that my next hint can build on it.",
      "Type \"more\" for the answer and why, or \"back\" to carry on.",
    ]
  }

  expect solver.say("more").ends_with("So you can rule out 9 in r4c4.")
  expect solver.say("hint") == "None of the techniques that I know applies here, and I won't guess."
}

test "what a hint ruled out outlasts the moves that led to it" {
  var solver = Solver(samples.moderate)
  while solver.game.ruled_out.is_empty() {
    _ = solver.say("hint")
    _ = solver.follow_hint()
  }

  before = copy solver
  expect before.game.moves.size > 0
  while solver.say("undo").starts_with("Took back") {}
  expect solver.game.moves.is_empty() and solver.say("show").contains("Ruled out by hints: r")
  expect before.game.ruled_out.all(each => not solver.game.trusted_board().allows(each))

  for move in before.game.moves { solver.game.play(move) }
  expect solver == before
}

test "what a hint ruled out is shown until its square has a digit in pen" {
  var solver = Solver()
  solver.game.remember_ruled_out([
    Placement { square: 2, digit: 2 },
    Placement { square: 2, digit: 1 },
  ])
  _ = solver.say("pencil r1c3 14")
  expect solver.say("show").ends_with("Ruled out by hints: r1c3(1,2)")
  _ = solver.say("r1c3 {each(1, 4)}")
  expect not solver.say("show").contains("Ruled out")
}

test "hints alone solve hard puzzles, and no easier technique ever applies" {
  var solver = Solver(each(samples.hard))
  while not solver.game.is_solved() {
    expect not has_digit(solver.say("hint"))
    expect textbook.sheet_of(solver.game.trusted_board()).easiest() == solver.step().technique
    _ = solver.follow_hint()
  }

  expect solver.say("hint").starts_with("The puzzle is complete")
}

// Solves a puzzle by hints alone, while a skeptic checks each on a paper of its own. `midway` is
// called between each hint's second level and its last.
fn solve_with_skeptic(printed: Str, midway: fn(edit Solver, Paper)) {
  var solver = Solver(printed), paper = Paper { digits: samples.grid_of(printed) }
  while paper.digits.has(none) {
    area = solver.say("hint")
    technique = solver.step().technique
    what_to_look_for = solver.say("more")
    midway(edit solver, paper)
    if paper.hear(technique, [area, what_to_look_for, solver.say("more")]) is some(given) {
      paper.digits[given.square] = given.digit
      _ = solver.say("{grid.name(given.square)} {given.digit}")
    }
  }
}

test "a skeptic agrees with every hint, from the printed digits to the full grid" {
  var heard = Set<techniques.Technique>()
  for printed in samples.hard {
    solve_with_skeptic(printed, (solver, _) => { heard.add(solver.step().technique) })
  }

  expect heard == Set.of(techniques.Technique.all)
}

// Puts a wrong digit, or pencil marks that may be right or wrong, in a square that isn't settled.
fn Solver.scribble(edit self, edit rng: random.Rng) {
  (square, digit) = (rng.below(81), rng.below(9) + 1)
  if @game.trusted_board().digits[square] is not none { return }
  if rng.below(2) == 0 or @game.puzzle.is_right(square, digit) {
    _ = @say("erase {grid.name(square)}")
    _ = @say("pencil {grid.name(square)} {digit} {rng.below(9) + 1}")
  } else {
    _ = @say("{grid.name(square)} {digit}")
  }
}

test "all through a hard puzzle, a careless solver gets the same hints as a careful one" {
  var careful = Solver(each(samples.hard)), careless = copy careful, rng = random.new(1)
  while not careful.game.is_solved() {
    for _ in 0..4 { careless.scribble(edit rng) }

    (told, expected) = (careless.whole_hint(), careful.whole_hint())
    expect told[0].ends_with(expected[0]) and not has_digit(told[0])
    expect told[1..] == expected[1..] and expected[0].starts_with("Look at")
    if advised_move(told[2]) is some(line) {
      _ = careful.say(line)
      _ = careless.say(line)
    }
  }

  expect careless.game.is_solved()
}

test "the coach says so when it would have to guess" {
  var solver = Solver(samples.fiendish)
  expect solver.say("hint").ends_with("I won't guess.") and solver.mode is :play
}

test "the coach gives up partway only when no technique applies" {
  var solver = Solver(samples.stubborn)
  while solver.say("hint").starts_with("Look at") { _ = solver.follow_hint() }

  expect solver.say("hint").ends_with("I won't guess.")
  expect textbook.sheet_of(solver.game.trusted_board()).easiest() is none
}

// Returns the reasoning of the first hint that uses a technique, in the first hard puzzle.
fn first_reasoning(technique: techniques.Technique) -> Text {
  var solver = Solver(samples.hard[0])
  loop {
    _ = solver.say("hint")
    if solver.step().technique == technique { return solver.follow_hint() }
    _ = solver.follow_hint()
  }
}

test "each kind of reasoning ends with its argument" {
  expect first_reasoning(:claiming).ends_with("""
    Whichever it is, it's in the middle-left box, which can have only one 6.
    So you can rule out 6 in r4c2 and r6c1.
    """)
  expect first_reasoning(:naked_pair).ends_with("""
    Between them, those squares use up the 2 and 3 of the ninth row.
    So you can rule out 3 in r9c1, r9c2 and r9c8.
    """)
  expect first_reasoning(:hidden_pair).ends_with("""
    Between them, those digits fill r1c1 and r1c7, and leave no room for any other.
    So you can rule out 1 in r1c1; 6 in r1c1 and r1c7.
    """)
  expect first_reasoning(:x_wing).ends_with("""
    Between them, those lines use up the 3s of the sixth column and the ninth column.
    So you can rule out 3 in r1c9, r7c6 and r7c9.
    """)
  expect first_reasoning(:xy_wing).ends_with("""
    If r7c9 is 2, then r7c6 is 1.
    If r7c9 is 7, then r2c9 is 1.
    Either way, that digit is shut out of any square that shares a line or a box with both.
    So you can rule out 1 in r2c6.
    """)
}

// ## Rescues

test "a rescue changes nothing until it's told to mend, and then empties only the wrong squares" {
  var solver = Solver()
  for line in ["r1c3 1", "r1c4 6", "pencil r1c6 24", "pencil r1c7 19"] { _ = solver.say(line) }

  before = copy solver
  expect solver.say("rescue").starts_with("You first went wrong at move 1, in r1c3.")
  _ = solver.say("back")
  expect solver.say("mend").starts_with("There's no rescue under way.") and solver == before

  _ = solver.say("rescue")
  expect solver.say("mend").contains("r1 | [5] [3]  .  |  6  [7]  .  |  *   .   .  |")
  expect solver.say("rescue").starts_with("There's no mistake")
  expect solver.finish().contains("Well done")
}

test "the wrong word for the moment leaves a rescue or a hint where it was" {
  var solver = Solver()
  expect solver.say("back") == "Over to you."
  for line in ["r1c3 1", "rescue"] { _ = solver.say(line) }
  expect solver.say("more") == "There's no hint under way. Type \"hint\" for one."
  _ = solver.say("commands")
  expect solver.mode.prompt() == "rescue"
  expect solver.say("mend").ends_with("Everything that's left is right.")
  expect solver.mode.prompt() == "play"

  _ = solver.say("hint")
  expect solver.say("mend") == "There's no rescue under way. Type \"rescue\" for one."
  _ = solver.say("moves")
  expect solver.say("more").starts_with("Try cross-hatching.")
}

// ## Copies

// Types a copy of the given rows, with `same` for the others, and returns the check.
fn Solver.copy_rows(edit self, rows: [(Int, Str)]) -> Text {
  var reply = @say("copy")
  for number in 1..=9 {
    expect @mode.prompt() == "copy {number}"
    reply = @say(rows.first_where(row => row.0 == number)?.1 else "same")
  }

  expect @mode.prompt() == "copy check"
  reply
}

test "a rescue names both slips in a copy" {
  var solver = Solver()
  check = solver.copy_rows([(1, "531678..."), (5, "4..853..1"), (9, "2...8..79")])
  expect check.contains("+\nNew: r1c3, r1c4, r1c6, r5c5 and r9c1.\nIf this matches")
  expect solver.game == Solver().game
  expect solver.say("done") == "Moves 1 to 5: copied from your paper." and solver.mode is :play
  expect solver.say("rescue").starts_with("""
    You first went wrong in the copy at moves 1 to 5, in r1c3 or r9c1. I can't tell which came first.
    Strike out what's in pen in r1c3 and r9c1.
    Of that copy and anything since, you can keep r1c4, r1c6 and r5c5.
    """)
}

test "a copy goes over earlier moves, and undo brings them back" {
  var solver = Solver()
  for line in ["pencil r1c3 12", "r1c4 6", "r1c6 2", "pencil r1c7 19", "r1c8 1"] {
    _ = solver.say(line)
  }

  before = copy solver
  expect solver.copy_rows([(1, "531678...")]).contains("New: r1c3.\nChanged: r1c6.\nEmptied: r1c8.")
  expect solver.say("done") == "Moves 6 to 8: copied from your paper."
  expect solver.say("show").ends_with("* Pencil marks: r1c7(1,9)")
  expect solver.say("rescue").starts_with("""
    You first went wrong at move 1, in r1c3.
    Strike out what's in pen in r1c3.
    Of your later entries, you can keep r1c4, r1c6 and r1c7.
    """)
  expect solver.say("undo") == "Took back moves 6 to 8: copied from your paper."
  expect solver == before
}

test "a copy refuses other lines, and may change nothing or be dropped" {
  var solver = Solver()
  _ = solver.say("copy")
  before = copy solver
  expect solver.say("35..7....").starts_with("r1c1 is printed")
  expect solver.say("53...7...").starts_with("r1c5 is printed")
  expect solver.say("53..7...").starts_with("A row has nine squares")
  expect solver.say("done").starts_with("First I need all nine rows.")
  for line in ["hint", "r1c3 4", "undo", "rescue", "moves", "copy"] {
    expect solver.say(line).starts_with("I didn't follow that")
  }

  expect solver == before and solver.mode.prompt() == "copy 1"
  for _ in 0..9 { _ = solver.say("same") }
  expect solver.say("done") == "Nothing has changed." and solver == Solver()

  _ = solver.copy_rows([(1, "534.7....")])
  _ = solver.say("back")
  expect solver == Solver()
}

test "a typo is corrected at the check, and two copies running are undone one by one" {
  var solver = Solver()
  expect solver.copy_rows([(1, "535.7....")]).contains("Careful: r1c3 repeats r1c1.")
  expect solver.say("row 1 534.7....").contains("+\nNew: r1c3.\nIf this matches")
  expect solver.say("done") == "Move 1: copied from your paper."

  for line in ["copy", samples.easy_solution] { _ = solver.say(line) }
  expect solver.say("done")
    == "Moves 2 to 51: copied from your paper. That completes the puzzle. Well done!"
  _ = solver.say("undo")
  expect solver.say("moves") == "Move 1: 4 in r1c3 (copied)"
}

test "a copy that fills the grid wrongly isn't called complete" {
  var solver = Solver()
  for line in ["copy", "531" + samples.easy_solution[3..]] { _ = solver.say(line) }
  expect solver.say("done")
    == "Moves 1 to 51: copied from your paper. The grid is full, but a digit is repeated somewhere."
}

test "a copy that would pass the limit on moves is refused whole" {
  var solver = Solver()
  for _ in 0..1_998 { _ = solver.say("r9c1 3") }
  _ = solver.copy_rows([(1, "534678...")])
  before = copy solver
  expect solver.say("done").contains("more moves than I can keep") and solver == before
  _ = solver.say("row 1 53467....")
  expect solver.say("done") == "Moves 1999 to 2000: copied from your paper."

  // A mend can take a game past the limit, and a copy that changes nothing still needs no room.
  for line in ["undo", "r1c3 1", "r1c4 2", "rescue", "mend"] { _ = solver.say(line) }
  _ = solver.copy_rows([(1, "53..7....")])
  expect solver.game.moves.size == 2_002 and solver.say("done") == "Nothing has changed."
}

test "a copy's right entry is kept though it reads before the slip, and a mend is its own move" {
  var solver = Solver()
  _ = solver.say("r9c1 3")
  _ = solver.copy_rows([(1, "534.7...."), (3, "298....6.")])
  _ = solver.say("done")
  before = copy solver
  expect solver.say("rescue").starts_with("""
    You first went wrong in the copy at moves 2 to 3, in r3c1.
    Strike out what's in pen in r3c1.
    Of that copy and anything since, you can keep r1c3.
    """)
  _ = solver.say("mend")
  expect solver.say("undo") == "Took back move 4: r3c1 emptied." and solver == before
}

test "copy ends a hint or a rescue" {
  var solver = Solver()
  (begin, next) = each(("hint", "more"), ("rescue", "mend"))
  for line in ["r1c3 1", begin, "copy", "back"] { _ = solver.say(line) }
  expect solver.say(next).starts_with("There's no {begin} under way.")
}

test "hints treat copied digits like any others" {
  var copier = Solver(), writer = Solver()
  _ = copier.copy_rows([(1, "531.78...")])
  _ = copier.say("done")
  for line in ["r1c3 1", "r1c6 8"] { _ = writer.say(line) }
  expect copier.whole_hint() == writer.whole_hint()
}

test "the list of commands teaches copy" {
  var solver = Solver()
  expect solver.say("commands").contains("\n  copy  ")
}

// ## What fits

const why_no_list = "Either no digit fits there, or a single one does and I won't tell it."

fn no_list(name: Str) -> Text { "I have no list for {name}.\n{why_no_list}" }

test "fits lists one square's digits, and makes no move" {
  var solver = Solver()
  expect solver.say("fits r1c3") == "r1c3 can take 1, 2 or 4."
  expect solver.say("fits r1c4") == "r1c4 can take 2 or 6."
  expect solver.say("fits r1c1") == "r1c1 is printed."
  for line in ["fits r0c1", "fits r1c3 4", "fits r1c3 r1c4", "fits 4"] {
    expect solver.say(line).starts_with("I didn't follow that.")
  }

  expect solver.say("moves") == "You haven't made a move yet." and solver == Solver()
}

test "fits counts pen, right or wrong, and never pencil" {
  var solver = Solver()
  for line in ["pencil r1c3 19", "pencil r2c3 2"] { _ = solver.say(line) }
  expect solver.say("fits r1c3") == "r1c3 can take 1, 2 or 4."
  _ = solver.say("r3c1 1")
  expect solver.say("fits r1c3") == "r1c3 can take 2 or 4."
  expect solver.say("fits r3c1") == "r3c1 has a digit in pen."
  _ = solver.say("r3c1 2")
  expect solver.say("fits r1c3") == "r1c3 can take 1 or 4."
  expect solver.say("fits r3c1") == "r3c1 has a digit in pen."
  _ = solver.say("undo")
  expect solver.say("fits r1c3") == "r1c3 can take 2 or 4."
}

test "a square where nothing fits has no list, and fits leaves a rescue where it was" {
  var solver = Solver()
  for line in ["r1c3 2", "r1c6 6"] { _ = solver.say(line) }
  expect solver.say("fits r1c4") == no_list("r1c4")
  _ = solver.say("rescue")
  expect solver.say("fits r9c1") == "r9c1 can take 1, 2 or 3." and solver.mode.prompt() == "rescue"
  _ = solver.say("mend")
  expect solver.game.moves.size == 4 and solver.game.digits() == samples.grid_of(samples.easy)
}

test "fits doesn't tell a square's only digit, whether that's right or wrong" {
  var solver = Solver()
  expect solver.say("fits r5c5") == no_list("r5c5")

  // The first leaves r1c4 its true 6, and the second leaves it a false 2.
  _ = solver.say(each("r1c3 2", "r1c6 6"))
  expect solver.say("fits r1c4") == no_list("r1c4")
}

test "fits doesn't tell the digit that a hint has left alone in a square" {
  var solver = Solver()
  solver.game.remember_ruled_out([Placement { square: 3, digit: 2 }])
  expect solver.say("fits r1c4") == no_list("r1c4")
  expect solver.say("fits r1c3") == "r1c3 can take 1, 2 or 4."
}

test "fits alone lists every empty square, a row to a line" {
  var solver = Solver(samples.nearly_done)
  if each(false, true) { _ = solver.say("pencil r4c4 3") }
  expect solver.say("fits") == """
    r3c8(1,5) r3c9(1,5)
    r4c1(2,3) r4c4(3,5,9) r4c6(2,9) r4c7(5,9)
    r5c1(2,3) r5c5(3,5) r5c6(2,9) r5c8(1,5,9) r5c9(1,5)
    r7c4(3,5,9) r7c5(3,5) r7c7(5,9)
    r8c1(5,9) r8c8(5,9)
    r9c1(5,9) r9c4(5,9)
    """
}

test "fits alone names the squares that have no list, and still lists the others" {
  var solver = Solver(samples.nearly_done)

  // These leave r3c9 one digit, and r9c1 none.
  for line in ["r3c8 1", "r8c1 5", "r9c4 9"] { _ = solver.say(line) }
  expect solver.say("fits") == """
    r3c9(?)
    r4c1(2,3) r4c4(3,5) r4c6(2,9) r4c7(5,9)
    r5c1(2,3) r5c5(3,5) r5c6(2,9) r5c8(5,9) r5c9(1,5)
    r7c4(3,5) r7c5(3,5) r7c7(5,9)
    r8c8(?)
    r9c1(?)
    I have no list for a square with a "?".
    {why_no_list}
    """
}

test "fits is refused during a copy, and finds nothing in a full grid, right or wrong" {
  var solver = Solver()
  for line in ["copy", each("534", "531") + samples.easy_solution[3..]] {
    _ = solver.say(line)
    before = copy solver
    for refused in ["fits", "fits r1c3"] {
      expect solver.say(refused).starts_with("I didn't follow that, and you're still copying.")
      expect solver == before
    }
  }

  _ = solver.say("done")
  expect solver.say("fits") == "There's no empty square."
}

test "all through a hard puzzle, a skeptic agrees with a careless solver's lists" {
  var rng = random.new(1)
  solve_with_skeptic(each(samples.hard), (solver, paper) => {
    var careless = copy solver
    for _ in 0..4 { careless.scribble(edit rng) }
    scribbled = Paper { digits: careless.game.digits(), ruled_out: paper.ruled_out }
    scribbled.check_fits(textbook.rows[rng.below(9)], line => careless.say(line))

    paper.check_fits([], line => solver.say(line))
  })
}

test "the list of commands teaches fits" {
  var solver = Solver()
  expect solver.say("commands").contains("\n  fits r4c5, fits  ")
}

// ## Any dialogue

test "after any commands, a rescue leaves a game that can be finished" (typed: List<Command>) {
  var solver = Solver()
  for command in typed {
    _ = run(edit solver.game, edit solver.mode, command) catch _ { "" }

    // A copy takes no commands until it ends. This one has a slip in r1c3.
    if solver.mode is :copying(_) {
      for line in ["531678{samples.easy[6..]}", "done"] { _ = solver.say(line) }
    }
  }

  for line in ["rescue", "mend"] { _ = solver.say(line) }
  _ = solver.finish()
  expect solver.game.digits() == samples.grid_of(samples.easy_solution)
}

test "the moves, the grid and each rescue agree with a plain notebook" (actions: List<Action>) {
  var solver = Solver(), model = Notebook()
  for action in actions {
    for line in model.act(action) { _ = solver.say(line) }
    model.compare(line => solver.say(line))
  }
}

test "every line gets an answer" (line: Text) {
  var solver = Solver()
  expect solver.say(line) != ""
}
