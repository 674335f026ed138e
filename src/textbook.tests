// Each technique as a book would define it. This is slow, and shares no code with the coach.
import ./techniques { Technique }

// The possible digits of each square. A square that's filled has none.
pub data Sheet { marks: List<List<Int>> }

fn squares_where(holds: fn(Int) -> Bool) -> List<Int> { List.filled_by(81, at => at).filter(holds) }

const digits: List<Int> = [1, 2, 3, 4, 5, 6, 7, 8, 9]
const rows: List<List<Int>> = List.filled_by(9, row => squares_where(at => at / 9 == row))
const columns: List<List<Int>> = List.filled_by(9, column => squares_where(at => at % 9 == column))

const boxes: List<List<Int>> = [0, 3, 6, 27, 30, 33, 54, 57, 60].map(
  corner => [0, 1, 2, 9, 10, 11, 18, 19, 20].map(offset => corner + offset)
)

const lines: List<List<Int>> = rows + columns
const houses: List<List<Int>> = lines + boxes

pub fn Sheet.applies(self, technique: Technique) -> Bool {
  match technique {
    :last_square => houses.any(house => house.count(at => @marks[at].size > 0) == 1)
    :cross_hatching => @has_only_place(boxes)
    :only_place_in_line => @has_only_place(lines)
    :only_digit => @marks.any(marks => marks.size == 1)
  }
}

fn Sheet.places(self, house: [Int], digit: Int) -> List<Int> {
  house.filter(at => @marks[at].has(digit))
}

fn Sheet.has_only_place(self, among: [List<Int>]) -> Bool {
  among.any(house => digits.any(digit => @places(house, digit).size == 1))
}
