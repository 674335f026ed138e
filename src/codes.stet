// The codes by which solvers come back to their games. A code gets copied into a newspaper's
// margin, so it's short, and has only letters that are hard to confuse.
import clock

const letters = "bcdfghjkmnpqrstvwxyz"
const length = 12

pub fn random() -> Text {
  var code = ""
  for _ in 0..length { code.push(letters[clock.random_id(letters.size)]) }
  code
}

pub fn with_hyphens(code: Str) -> Text {
  code.bytes.chunks(4).map(part => part.utf8_lossy()).join("-")
}

pub fn from_typed(words: [Str]) -> Text { words.join("").replace("-", "").lower_ascii() }

expect with_hyphens("bcdfghjkmnpq") == "bcdf-ghjk-mnpq"
expect from_typed(["BCDF", "ghjk-mnpq"]) == "bcdfghjkmnpq"

// A code is all that keeps a stranger out of a game.
test "a code can have any of twenty letters in each of twelve places, and doesn't repeat" {
  drawn = List.filled_by(1_000, _ => random())
  expect Set.of(drawn).size == 1_000 and drawn.all(code => code.size == 12)
  for at in 0..12 { expect Set.of(drawn.map(code => code[at])).size == 20 }
}
