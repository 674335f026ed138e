// Lays out what the coach shows, for a plain terminal.
import ./grid { Grid }

pub fn printed_grid(printed: Grid) -> Text {
  draw(printed.map(square => if square is some(digit) { "[{digit}]" } else { " . " }))
}

// Each of the 81 squares is three characters wide.
fn draw(squares: [Text]) -> Text {
  border = "   +-------------+-------------+-------------+"
  var lines: List<Text> = ["     c1  c2  c3    c4  c5  c6    c7  c8  c9", border]
  for row in 0..9 {
    thirds = squares[row * 9..row * 9 + 9].chunks(3).map(third => third.join(" "))
    lines.push("r{row + 1} | {thirds.join(" | ")} |")
    if row % 3 == 2 { lines.push(border) }
  }

  lines.join("\n")
}
