// Reads the coach's words back as a solver would understand them, with none of the coach's code.
import ./grid { Digit, Placement, Square }
import ./textbook

// Returns what a line has in place of each `_` in a pattern, or nothing if it doesn't fit.
pub fn blanks(line: Str, pattern: Str) -> List<Text> {
  fixed = pattern.split('_').list()
  inside = line.strip_prefix(fixed[0])?.strip_suffix(fixed[fixed.size - 1]) else return []
  var rest = inside, filled = List<Text>()
  for part in fixed[1..fixed.size - 1] {
    (before, after) = rest.cut_text(part)
    filled.push(before)
    rest = after else return []
  }

  filled.push(rest)
  filled
}

pub fn has_digit(text: Str) -> Bool { text.bytes.any(byte => byte.is_digit()) }

// Returns the line that writes a hint's digit, or none if its reasoning doesn't end by giving one.
pub fn advised_move(reasoning: Str) -> Text? {
  ending = reasoning.lines().last() else panic("there's no reasoning")
  [name, number] = blanks(ending, "So _ is _.") else return none
  "{name} {number}"
}

// Reads "a, b and c".
pub fn items(text: Str, conjunction: Str = "and") -> List<Text> {
  text.replace(" {conjunction} ", ", ").split_text(", ").map(item => copy item)
}

pub fn digit(text: Str) -> Digit { Digit(text.to_int() else panic("not a digit: {text}")) }

pub fn digits(text: Str, conjunction: Str = "and") -> List<Digit> {
  items(text, conjunction).map(item => digit(item))
}

pub fn square(text: Str) -> Square {
  [row, column] = blanks(text, "r_c_") else panic("not a square: {text}")
  textbook.rows[digit(row) - 1][digit(column) - 1]
}

pub fn squares(text: Str, conjunction: Str = "and") -> List<Square> {
  items(text, conjunction).map(item => square(item))
}

pub fn placement(name: Str, number: Str) -> Placement {
  Placement { square: square(name), digit: digit(number) }
}

// Reads "2 in r1c1 and r1c2; 7 in r1c2".
pub fn placements(text: Str) -> List<Placement> {
  text.split_text("; ").list().flat_map(group => {
    [number, names] = blanks(group, "_ in _") else panic("not a digit and its squares: {group}")
    items(names).map(name => placement(name, number))
  })
}

const ordinals = "first second third fourth fifth sixth seventh eighth ninth"

fn position(word: Str, among: Str) -> Int {
  among.words().list().find(word) else panic("{word} isn't one of: {among}")
}

// Returns the squares of "the third row" or "the top-left box".
pub fn house(text: Str) -> List<Int> {
  match text.replace("center", "middle-middle").replace("-", " ").words().list() {
    ["the", which, "row"] => textbook.rows[position(which, ordinals)]
    ["the", which, "column"] => textbook.columns[position(which, ordinals)]
    ["the", down, across, "box"] => textbook.boxes[
      position(down, "top middle bottom") * 3 + position(across, "left middle right")
    ]
    else => panic("not a house: {text}")
  }
}

pub fn house_around(center: Square, kind: Str) -> List<Int> {
  among = match kind {
    "row" => textbook.rows
    "column" => textbook.columns
    "box" => textbook.boxes
    else => panic("not a kind of house: {kind}")
  }

  among.first_where(members => members.has(center)) else panic("every square is in one")
}
