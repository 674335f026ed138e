import ./coach
import ./samples

// The easy puzzle's first row is 534678912, of which the 5, the 3 and the 7 are printed.
fn game_after(lines: [Str]) -> Game {
  var played = Game(samples.puzzle_of(samples.easy)), mode = coach.Mode.play
  for line in lines {
    expect coach.respond(edit played, edit mode, line.words().list()).starts_with("Move")
  }

  played
}

fn first_wrong_move(lines: [Str]) -> Int? { (try plan(game_after(lines))).first_move + 1 }

test "a rescue names the first mistake, what to remove and what to keep, whatever the digits" {
  slip = each("r1c9 4", "r1c9 8")
  played = game_after(["r1c4 6", slip, "r1c6 8", "r1c3 2", "pencil r1c7 19", "pencil r1c8 29"])
  expect plan(played)?.describe() == """
    You first went wrong at move 2, in r1c9.
    Strike out what's in pen in r1c3 and r1c9.
    Rub out the pencil marks in r1c8.
    Of your later entries, you can keep r1c6 and r1c7. Everything earlier is fine.
    """
}

test "there's no rescue without a mistake" {
  expect first_wrong_move([]) is none
  expect first_wrong_move(["r1c3 4", "pencil r1c4 26"]) is none
}

test "a mistake that was mended doesn't count" {
  mend = each("r1c3 4", "erase r1c3")
  expect first_wrong_move(["r1c3 1", mend]) is none
  expect first_wrong_move(["r1c3 1", "r1c4 2", mend]) == 2
  expect first_wrong_move(["r1c3 1", mend, "r1c4 2", "r1c3 1"]) == 3
}

test "a wrong digit is traced back to the crossing out that led to it" {
  expect first_wrong_move(["pencil r1c3 14", "cross r1c3 4", "r1c4 2", "r1c3 1"]) == 2
}

test "crossing out a square's last pencil mark doesn't hide the mistake" {
  expect first_wrong_move(["pencil r1c3 14", "cross r1c3 4", "cross r1c3 1"]) == 2
  expect first_wrong_move(["pencil r1c3 14", "cross r1c3 4", "r1c4 2", "cross r1c3 1"]) == 2
  expect first_wrong_move(["pencil r1c3 14", "cross r1c3 14"]) == 2
}
