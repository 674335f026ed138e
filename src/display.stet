// Lays out what the coach shows, for a plain terminal.
import unicode/wrapping
import ./game { Game, Move, Page, Span }
import ./grid { Digit, Grid, Square }

const width = 72

// Wraps long lines, and ends each line as telnet expects.
pub fn for_terminal(text: Str) -> Text {
  var output = ""
  for line in text.lines() {
    if line.size <= width {
      output.add("{line}\r\n")
    } else {
      for part in wrapping.at_spaces(line, F64(width), word => F64(word.size)) {
        output.add("{part}\r\n")
      }
    }
  }

  output
}

pub fn printed_grid(printed: Grid) -> Text {
  draw(printed.map(square => if square is some(digit) { "[{digit}]" } else { " . " }))
}

pub fn written_grid(page: Page) -> Text {
  Page { printed, writings, ruled_out: hinted } = page
  squares = List.filled_by(81, square => match (printed[square], writings[square]) {
    (some(digit), _) => "[{digit}]"
    (none, :pen(digit)) => " {digit} "
    (none, :pencil(_)) => " * "
    (none, :blank) => " . "
  })

  var marks = List<Text>(), ruled_out = List<Text>()
  for square in 0..81 {
    if writings[square] is :pencil(digits) { marks.push(square_with(square, digits)) }
    excluded = hinted.filter(each => each.square == square).map(each => each.digit)
    if printed[square] is none and writings[square] is not :pen(_) and not excluded.is_empty() {
      ruled_out.push(square_with(square, excluded.sorted()))
    }
  }

  var text = draw(squares)
  if not marks.is_empty() { text.add("\n* Pencil marks: {marks.join(" ")}") }
  if not ruled_out.is_empty() { text.add("\nRuled out by hints: {ruled_out.join(" ")}") }
  text
}

pub fn square_with(square: Square, digits: [Digit]) -> Text {
  listed = if digits.is_empty() { "none" } else { digits.map(digit => "{digit}").join(",") }
  "{grid.name(square)}({listed})"
}

// Each of the 81 squares is three characters wide.
fn draw(squares: [Text]) -> Text {
  border = "   +-------------+-------------+-------------+"
  var lines: List<Text> = ["     c1  c2  c3    c4  c5  c6    c7  c8  c9", border]
  for row in 0..9 {
    thirds = squares[row * 9..row * 9 + 9].chunks(3).map(third => third.join(" "))
    lines.push("r{row + 1} | {thirds.join(" | ")} |")
    if row % 3 == 2 { lines.push(border) }
  }

  lines.join("\n")
}

pub fn move(made: Move) -> Text {
  square = grid.name(made.square)
  match made.writing {
    :pen(digit) => "{digit} in {square}"
    :pencil([]) => "every mark crossed out in {square}"
    :pencil(digits) => "{digit_list(digits, "or")} pencilled in {square}"
    :blank => "{square} emptied"
  }
}

pub fn moves(game: Game) -> Text {
  if game.moves.is_empty() { return "You haven't made a move yet." }
  lines = List.filled_by(game.moves.size, at => {
    mark = if game.copy_of(at) is none { "" } else { " (copied)" }
    "Move {at + 1}: {move(game.moves[at])}{mark}"
  })

  lines.join("\n")
}

// Returns "move 3" or "moves 3 to 14", given the noun "move".
pub fn numbered(noun: Str, span: Span) -> Text {
  first = span.start + 1
  if first == span.end { "{noun} {first}" } else { "{noun}s {first} to {span.end}" }
}

// Joins items as in "a, b and c".
pub fn list(items: [Text], conjunction: Str) -> Text {
  if items.size < 2 { return items.join("") }
  "{items[..items.size - 1].join(", ")} {conjunction} {items[items.size - 1]}"
}

pub fn square_list(squares: [Square], conjunction: Str = "and") -> Text {
  list(squares.map(square => grid.name(square)), conjunction)
}

pub fn digit_list(digits: [Digit], conjunction: Str) -> Text {
  list(digits.map(digit => "{digit}"), conjunction)
}

test "wrapping a long list of squares loses no word" {
  line = "Strike out {list(List.filled_by(each(1..=81), square => grid.name(square)), "and")}."
  wrapped = for_terminal(line)
  expect wrapped.lines().all(part => part.size <= 72)
  expect wrapped.replace("\r\n", " ") == "{line} "
}
