// Which digits fit a square, going only by what's on the paper and what hints have said.
import ./display
import ./game { Game, Page }
import ./grid { Digit, Grid, Placement, Square }

// What the coach will say of a square.
pub type Fit = printed | in_pen | listed(List<Digit>) | no_list

// Returns one for each square.
pub fn survey(game: Game) -> List<Fit> {
  claim result.size == 81
  claim every square in 0..81 {
    (result[square] is :printed) == (game.puzzle.printed[square] is not none)
      and (result[square] is :in_pen) == (game.writing(square) is :pen(_))
  }

  claim every square in 0..81 {
    result[square].is_true_of(game.digits(), game.ruled_out, square)
  }

  // **Never misled.** Unless a digit in pen is wrong, no list leaves out its square's true digit.
  claim every square in 0..81 {
    if result[square] is :listed(listed) and not game.has_wrong_digit() {
      listed.has(game.puzzle.answers()[square])
    }
  }

  survey_page(game.page())
}

// This isn't given the game, so it can't consult the solution.
fn survey_page(page: Page) -> List<Fit> {
  digits = page.digits()
  List.filled_by(81, square => {
    if page.printed[square] is not none { return Fit.printed }
    if digits[square] is not none { return Fit.in_pen }
    fit_of_empty(digits, page.ruled_out, square)
  })
}

spec fn is_possible(digits: Grid, ruled_out: [Placement], square: Square, digit: Digit) -> Bool {
  not ruled_out.has(Placement { square, digit })
    and every other in 0..81 { not grid.sees(other, square) or digits[other] != digit }
}

// **Exact.** A list has just the possible digits, lowest first, and there are at least two. A
// square goes without one only if it has fewer.
spec fn Fit.is_true_of(self, digits: Grid, ruled_out: [Placement], square: Square) -> Bool {
  match self {
    :printed | :in_pen => digits[square] is not none
    :listed(listed) => listed.size >= 2
      and (every at in 1..listed.size { listed[at - 1] < listed[at] })
      and every digit: Digit {
        listed.has(digit) == is_possible(digits, ruled_out, square, digit)
      }
    :no_list => every a: Digit {
      every b: Digit {
        if is_possible(digits, ruled_out, square, a) and is_possible(digits, ruled_out, square, b) {
          a == b
        }
      }
    }
  }
}

fn fit_of_empty(digits: Grid, ruled_out: [Placement], square: Square) -> Fit {
  claim result is :listed(_) | :no_list
  claim result.is_true_of(digits, ruled_out, square)

  var possible = List<Digit>()
  for digit in 1..10 {
    invariant every other: Digit {
      possible.has(other) == (other < digit and is_possible(digits, ruled_out, square, other))
    }

    placement = Placement { square, digit }
    if grid.find_repeat(digits, placement) is none and not ruled_out.has(placement) {
      possible.push(digit)
    }
  }

  // A list of one digit would be the answer, which only the last level of a hint may tell.
  if possible.size < 2 { :no_list } else { :listed(possible) }
}

// ## Words

// The two cases read alike, since saying that nothing fits would announce a mistake.
const why_no_list = "Either no digit fits there, or a single one does and I won't tell it."

pub fn Fit.describe(self, square: Square) -> Text {
  name = grid.name(square)
  match self {
    :printed => "{name} is printed."
    :in_pen => "{name} has a digit in pen."
    :listed(digits) => "{name} can take {display.digit_list(digits, "or")}."
    :no_list => "I have no list for {name}.\n{why_no_list}"
  }
}

pub fn describe_all(fits: [Fit]) -> Text {
  var lines = List<Text>()
  for row in grid.all_squares().chunks(9) {
    entries = row.filter_map(square => entry(square, fits[square]))
    if not entries.is_empty() { lines.push(entries.join(" ")) }
  }

  if lines.is_empty() { return "There's no empty square." }
  if fits.has(:no_list) {
    lines.push("I have no list for a square with a \"?\".\n{why_no_list}")
  }

  lines.join("\n")
}

fn entry(square: Square, fit: Fit) -> Text? {
  match fit {
    :printed | :in_pen => none
    :listed(digits) => display.square_with(square, digits)
    :no_list => "{grid.name(square)}(?)"
  }
}
