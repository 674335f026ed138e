// Which digits fit a square, going only by what's on the paper and what hints have said.
import ./display
import ./game { Game }
import ./grid { Digit, Grid, Placement, Square }

// What the coach will say of a square.
type Fit = printed | in_pen | listed(List<Digit>) | no_list

// Returns one for each square.
fn survey(game: Game) -> List<Fit> {
  digits = game.digits()
  List.filled_by(81, square => {
    if game.puzzle.printed[square] is not none { return Fit.printed }
    if digits[square] is not none { return Fit.in_pen }

    // A list of one digit would be the answer, which only the last level of a hint may tell.
    possible = possible_digits(digits, game.ruled_out, square)
    if possible.size < 2 { Fit.no_list } else { Fit.listed(possible) }
  })
}

fn possible_digits(digits: Grid, ruled_out: [Placement], square: Square) -> List<Digit> {
  List.filled_by(9, at => Digit(at + 1)).filter(digit => {
    placement = Placement { square, digit }
    grid.find_repeat(digits, placement) is none and not ruled_out.has(placement)
  })
}

// The two cases read alike, since saying that nothing fits would announce a mistake.
const why_no_list = "Either no digit fits there, or a single one does and I won't tell it."

pub fn in_square(game: Game, square: Square) -> Text {
  name = grid.name(square)
  match survey(game)[square] {
    :printed => "{name} is printed."
    :in_pen => "{name} has a digit in pen."
    :listed(digits) => "{name} can take {display.digit_list(digits, "or")}."
    :no_list => "I have no list for {name}.\n{why_no_list}"
  }
}

pub fn in_grid(game: Game) -> Text {
  fits = survey(game)
  var lines = List<Text>()
  for row in grid.all_squares().chunks(9) {
    entries = row.filter_map(square => entry(square, fits[square]))
    if not entries.is_empty() { lines.push(entries.join(" ")) }
  }

  if lines.is_empty() { return "There's no empty square." }
  if fits.has(:no_list) {
    lines.push("I have no list for a square with a \"?\".\n{why_no_list}")
  }

  lines.join("\n")
}

fn entry(square: Square, fit: Fit) -> Text? {
  match fit {
    :printed | :in_pen => none
    :listed(digits) => display.square_with(square, digits)
    :no_list => "{grid.name(square)}(?)"
  }
}
