// Each technique as a book would define it. This is slow, and shares no logic with the coach.
import ./board { Board }
import ./grid { Placement }
import ./techniques { Technique }

const readme: [u8] = embed "../README.md"

// The order that the solver is promised, which is read from README.md and not from `Technique`.
pub fn easiest_first() -> List<Technique> {
  (_, rest) = readme.utf8_lossy().cut_text("techniques, easiest first: ")
  (listed, _) = (rest else panic("README.md has no list of techniques")).cut('.')
  listed.replace(" and ", ", ").split_text(", ").map(name => {
    Technique.all.first_where(technique => name_of(technique) == name)
      else panic("README.md lists an unknown technique: {name}")
  })
}

pub table name_of(technique: Technique) -> Str {
  :last_square    => "last square"
  :cross_hatching => "cross-hatching"
  :hidden_single  => "hidden single in a line"
  :naked_single   => "naked single"
  :pointing       => "pointing"
  :claiming       => "claiming"
  :naked_pair     => "naked pair"
  :hidden_pair    => "hidden pair"
  :naked_triple   => "naked triple"
  :hidden_triple  => "hidden triple"
  :x_wing         => "X-wing"
  :xy_wing        => "XY-wing"
  :swordfish      => "swordfish"
  :naked_quad     => "naked quad"
  :hidden_quad    => "hidden quad"
}

// The possible digits of each square. A square that's filled has none.
pub data Sheet { marks: List<List<Int>> }

pub fn sheet_of(board: Board) -> Sheet {
  var marks = List.filled(81, List<Int>())
  for square in 0..81 {
    for digit in 1..=9 {
      if board.digits[square] is none and board.allows(Placement { square, digit }) {
        marks[square].push(digit)
      }
    }
  }

  Sheet { marks }
}

fn squares_where(holds: fn(Int) -> Bool) -> List<Int> { List.filled_by(81, at => at).filter(holds) }

const digits: List<Int> = [1, 2, 3, 4, 5, 6, 7, 8, 9]
const positions: List<Int> = [0, 1, 2, 3, 4, 5, 6, 7, 8]
pub const rows: List<List<Int>> = List.filled_by(9, row => squares_where(at => at / 9 == row))

pub const columns: List<List<Int>> =
  List.filled_by(9, column => squares_where(at => at % 9 == column))

pub const boxes: List<List<Int>> = [0, 3, 6, 27, 30, 33, 54, 57, 60].map(
  corner => [0, 1, 2, 9, 10, 11, 18, 19, 20].map(offset => corner + offset)
)

const lines: List<List<Int>> = rows + columns
const houses: List<List<Int>> = lines + boxes

pub fn Sheet.easiest(self) -> Technique? {
  easiest_first().first_where(technique => @applies(technique))
}

pub fn Sheet.applies(self, technique: Technique) -> Bool {
  match technique {
    :last_square => houses.any(house => house.count(at => @marks[at].size > 0) == 1)
    :cross_hatching => @has_only_place(boxes)
    :hidden_single => @has_only_place(lines)
    :naked_single => @marks.any(marks => marks.size == 1)
    :pointing => @has_confined_digit(boxes, lines)
    :claiming => @has_confined_digit(lines, boxes)
    :naked_pair => @has_naked_set(2)
    :hidden_pair => @has_hidden_set(2)
    :naked_triple => @has_naked_set(3)
    :hidden_triple => @has_hidden_set(3)
    :x_wing => @has_fish(2, rows) or @has_fish(2, columns)
    :xy_wing => @has_xy_wing()
    :swordfish => @has_fish(3, rows) or @has_fish(3, columns)
    :naked_quad => @has_naked_set(4)
    :hidden_quad => @has_hidden_set(4)
  }
}

fn Sheet.places(self, house: [Int], digit: Int) -> List<Int> {
  house.filter(at => @marks[at].has(digit))
}

fn Sheet.has_only_place(self, among: [List<Int>]) -> Bool {
  among.any(house => digits.any(digit => @places(house, digit).size == 1))
}

fn Sheet.has_confined_digit(self, sources: [List<Int>], targets: [List<Int>]) -> Bool {
  sources.any(source => digits.any(digit => {
    places = @places(source, digit)
    places.size > 0 and targets.any(target => {
      places.all(at => target.has(at)) and @places(target, digit).size > places.size
    })
  }))
}

// For each size, every way to choose that many of the nine positions.
const choices: List<List<List<Int>>> = List.filled_by(5, size => {
  subsets = List.filled_by(512, bits => positions.filter(at => ((bits >> at) & 1) == 1))
  subsets.filter(subset => subset.size == size)
})

// Some squares of a house have only as many digits between them, and another square has one too.
fn Sheet.has_naked_set(self, size: Int) -> Bool {
  houses.any(house => choices[size].any(choice => {
    if choice.any(at => @marks[house[at]].is_empty()) { return false }
    shared = digits.filter(digit => choice.any(at => @marks[house[at]].has(digit)))
    shared.size == size and any at in 0..9 {
      not choice.has(at) and shared.any(digit => @marks[house[at]].has(digit))
    }
  }))
}

// Some digits have only as many squares of a house between them, which have other marks too.
fn Sheet.has_hidden_set(self, size: Int) -> Bool {
  houses.any(house => {
    places = digits.map(digit => @places(house, digit))
    choices[size].any(choice => {
      if choice.any(at => places[at].is_empty()) { return false }
      squares = house.filter(square => choice.any(at => places[at].has(square)))
      squares.size == size and squares.any(at => @marks[at].any(digit => not choice.has(digit - 1)))
    })
  })
}

// A digit's places in some lines lie in only as many crossing lines, where another line has it too.
fn Sheet.has_fish(self, size: Int, along: [List<Int>]) -> Bool {
  digits.any(digit => {
    spots = along.map(line => positions.filter(at => @marks[line[at]].has(digit)))
    choices[size].any(choice => {
      if choice.any(line => spots[line].is_empty()) { return false }
      crossing = positions.filter(at => choice.any(line => spots[line].has(at)))
      crossing.size == size and any line in 0..9 {
        not choice.has(line) and spots[line].any(at => crossing.has(at))
      }
    })
  })
}

pub fn are_neighbors(a: Int, b: Int) -> Bool {
  a != b and houses.any(house => house.has(a) and house.has(b))
}

// A square marked xy has neighbors marked xz and yz, and a neighbor of both of those has z.
fn Sheet.has_xy_wing(self) -> Bool {
  for pivot, marks in @marks {
    [x, y] = marks else continue
    for z in digits.filter(digit => digit != x and digit != y) {
      lefts = squares_where(at => @is_marked(at, x, z) and are_neighbors(at, pivot))
      rights = squares_where(at => @is_marked(at, y, z) and are_neighbors(at, pivot))
      targets =
        squares_where(at => @marks[at].has(z) and lefts.any(left => are_neighbors(at, left)))
      if targets.any(at => rights.any(right => are_neighbors(at, right))) { return true }
    }
  }

  false
}

fn Sheet.is_marked(self, at: Int, a: Int, b: Int) -> Bool { @marks[at] == [min(a, b), max(a, b)] }
