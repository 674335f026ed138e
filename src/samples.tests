// Puzzles that the tests share.
import ./grid { Grid }
import ./puzzle { Puzzle }

pub const easy = "53..7....6..195....98....6.8...6...34..8.3..17...2...6.6....28....419..5....8..79"

pub const easy_solution =
  "534678912672195348198342567859761423426853791713924856961537284287419635345286179"

// No technique that a newspaper expects makes a start on this one.
pub const fiendish =
  "8..........36......7..9.2...5...7.......457.....1...3...1....68..85...1..9....4.."

// The techniques get partway through this one.
pub const stubborn =
  "...5.....425.9...18...1..2.5.........19...46.........2.9..4...32...6.8.7.....16.."

pub fn grid_of(text: Str) -> Grid {
  squares = grid.parse_squares(text) else panic("a sample has only digits and dots")
  grid.from_squares(squares)
}

pub fn puzzle_of(text: Str) -> Puzzle {
  puzzle.check_printed(grid_of(text)) catch _ { panic("a sample has one solution") }
}

// Singles alone get stuck on this one.
pub const moderate =
  "4.....8.5.3..........7......2.....6.....8.4......1.......6.3.7.5..2.....1.4......"

// Every empty square has several possible digits, and the first hint is pointing.
pub const nearly_done =
  "7561432894192857638237964...68.1..74.478..6..195467832682..1.47.716243.8.34.78126"

// Between them, these call for every technique.
pub const hard: List<Text> = [
  ".7..2..4.2..34........9...84....8.29..32..5....9...81.54............416....56....",
  "591.....4...4....6.....3.9..3.5...7.....7...82.8...6....2...9..7..1.....9.6.8...5",
  "....5....5.1...2........94.3.97..5...4..8....1.63....49..4.....2....1.39....326.7",
  "...58....425.9...18...1..2.5.........19...46.........2.9..4...32...6.8.7.....16..",
]
