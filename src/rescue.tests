import ./coach
import ./game { Move }
import ./samples
import ./wording

// The easy puzzle's first row is 534678912, of which the 5, the 3 and the 7 are printed.
// A line such as "copy 1 in r1c3; 6 in r1c4" stands for a whole copy.
fn game_after(lines: [Str]) -> Game {
  var played = Game(samples.puzzle_of(samples.easy)), mode = coach.Mode.play
  for line in lines {
    if line.strip_prefix("copy ") is some(entries) {
      placements = wording.placements(entries)
      played.play_copy(placements.map(each => Move {
        square: each.square,
        writing: :pen(each.digit),
      }))
    } else {
      expect coach.respond(edit played, edit mode, line.words().list()).starts_with("Move")
    }
  }

  played
}

fn first_wrong_move(lines: [Str]) -> Int? { (try plan(game_after(lines))).first.start + 1 }

test "a rescue names the first mistake, what to remove and what to keep, whatever the digits" {
  slip = each("r1c9 4", "r1c9 8")
  played = game_after(["r1c4 6", slip, "r1c6 8", "r1c3 2", "pencil r1c7 19", "pencil r1c8 29"])
  expect plan(played)?.describe() == """
    You first went wrong at move 2, in r1c9.
    Strike out what's in pen in r1c3 and r1c9.
    Rub out the pencil marks in r1c8.
    Of your later entries, you can keep r1c6 and r1c7. Everything earlier is fine.
    """
}

test "there's no rescue without a mistake" {
  expect first_wrong_move([]) is none
  expect first_wrong_move(["r1c3 4", "pencil r1c4 26"]) is none
}

test "a mistake that was mended doesn't count" {
  mend = each("r1c3 4", "erase r1c3")
  expect first_wrong_move(["r1c3 1", mend]) is none
  expect first_wrong_move(["r1c3 1", "r1c4 2", mend]) == 2
  expect first_wrong_move(["r1c3 1", mend, "r1c4 2", "r1c3 1"]) == 3
}

test "a wrong digit is traced back to the crossing out that led to it" {
  expect first_wrong_move(["pencil r1c3 14", "cross r1c3 4", "r1c4 2", "r1c3 1"]) == 2
}

test "crossing out a square's last pencil mark doesn't hide the mistake" {
  expect first_wrong_move(["pencil r1c3 14", "cross r1c3 4", "cross r1c3 1"]) == 2
  expect first_wrong_move(["pencil r1c3 14", "cross r1c3 4", "r1c4 2", "cross r1c3 1"]) == 2
  expect first_wrong_move(["pencil r1c3 14", "cross r1c3 14"]) == 2
}

// ## Copies

fn opening(lines: [Str]) -> Text? { (try plan(game_after(lines))).describe().lines()[0] }

test "a rescue names every mistake that began in the copy, and keeps all that's right in it" {
  played =
    game_after(["r5c5 5", "copy 4 in r1c3; 2 in r1c4; 8 in r1c6 and r1c9; 2 in r9c1", "r3c1 2"])
  expect plan(played)?.describe() == """
    You first went wrong in the copy at moves 2 to 6, in r1c4, r1c9 or r9c1. I can't tell which came first.
    Strike out what's in pen in r1c4, r1c9, r3c1 and r9c1.
    Of that copy and anything since, you can keep r1c3 and r1c6. Everything earlier is fine.
    """
}

test "a copy of one wrong digit is still called a copy" {
  expect plan(game_after(["r1c4 6", "copy 1 in r1c3"]))?.describe() == """
    You first went wrong in the copy at move 2, in r1c3.
    Strike out what's in pen in r1c3.
    There's nothing to keep from that copy or since. Everything earlier is fine.
    """
}

test "a copy's mistake counts for as long as its square has been wrong" {
  slips = "copy 1 in r1c3; 2 in r1c4"
  expect opening([slips, "r1c3 2"])?.contains("in r1c3 or r1c4.") == true
  expect opening([slips, each("r1c3 4", "erase r1c3", "copy 4 in r1c3"), "r1c3 1"])
    == "You first went wrong in the copy at moves 1 to 2, in r1c4."
}

test "a copy is later than the moves and the copies before it" {
  slips = "copy 1 in r1c3; 1 in r9c1"
  expect opening(["r9c1 2", slips]) == "You first went wrong at move 1, in r9c1."
  expect opening(["copy 2 in r9c1", slips])
    == "You first went wrong in the copy at move 1, in r9c1."
  expect opening(["copy 4 in r1c3", "r1c4 2"]) == "You first went wrong at move 2, in r1c4."
}
