// The words for each level of a hint. The first two levels are given only an area and a technique,
// so they have no digit to let slip.
import ./board { Board, Need }
import ./display
import ./grid { Digit, House, HouseKind, Placement, Square }
import ./techniques { Step, Technique }

// ## The first level

pub fn area(house: House) -> Text { "Look at {house_name(house)}." }

const ordinals: List<Text> = [
  "first", "second", "third", "fourth", "fifth", "sixth", "seventh", "eighth", "ninth",
]

const box_names: List<Text> = [
  "top-left", "top-middle", "top-right",
  "middle-left", "center", "middle-right",
  "bottom-left", "bottom-middle", "bottom-right",
]

fn house_name(house: House) -> Text {
  which = if house.kind is :box { box_names[house.index] } else { ordinals[house.index] }
  "the {which} {house.kind.name}"
}

// ## The second level

pub fn technique(kind: Technique) -> Str {
  match kind {
    :last_square => "Look for a last square. Only one is left to fill, so what's missing?"
    :cross_hatching =>
      "Try cross-hatching. Some digit is shut out of all but one square of the box."
    :only_place_in_line =>
      "Look for a hidden single: a digit that fits only one square of the line."
    :only_digit => "Look for a naked single: a square where only one digit fits."
  }
}

// ## The last level

pub fn reasoning(board: Board, step: Step) -> Text {
  var lines = step.deduction.premises.flat_map(need => premise(board, need))
  lines.push(match step.deduction.conclusion {
    :place(placement) => "So {grid.name(placement.square)} is {placement.digit}."
    :rule_out(placements) => "So you can rule out {placement_list(placements)}."
  })

  lines.join("\n")
}

// Says which options a need has left, and why it has lost each of the others.
fn premise(board: Board, need: Need) -> List<Text> {
  options = board.options(need)
  lost = need.ways().filter(way => board.digits[way.square] is none and not board.allows(way))
  (question, causes, answer) = match need {
    :digit_for(square) => (
      "What can go in {grid.name(square)}?",
      digits_in_sight(board, square),
      display.digit_list(options.map(option => option.digit), "or"),
    )
    :place_for(digit, house) => (
      "Where can {digit} go in {house_name(house)}?",
      squares_shut_out(board, lost),
      square_list(options, "or"),
    )
  }

  var lines: List<Text> = [question]
  for cause in causes { lines.push("- {cause}") }

  earlier = lost.filter(way => grid.find_repeat(board.digits, way) is none)
  if not earlier.is_empty() {
    lines.push("- Earlier hints ruled out {placement_list(earlier)}.")
  }

  lines.push("- That leaves {answer}.")
  lines
}

// The fullest house comes first, since it may be the only one that's needed.
fn digits_in_sight(board: Board, square: Square) -> List<Text> {
  in_sight = HouseKind.all.map(kind => (kind, placed_in(board, grid.house_of(kind, square))))
  var causes = List<Text>(), named = List<Digit>()
  for (kind, placed) in in_sight.sorted_by(((_, digits)) => -digits.size) {
    digits = placed.filter(digit => not named.has(digit))
    if digits.is_empty() { continue }
    causes.push("Its {kind.name} already has {display.digit_list(digits, "and")}.")
    named.extend(digits)
  }

  causes
}

fn placed_in(board: Board, house: House) -> List<Digit> {
  List.filled_by(9, at => house.square(at)).filter_map(square => board.digits[square]).sorted()
}

fn squares_shut_out(board: Board, lost: [Placement]) -> List<Text> {
  var causes = List<Text>()
  for blocker in 0..81 {
    ways = lost.filter(way => grid.find_repeat(board.digits, way) == blocker)
    if ways.is_empty() { continue }
    causes.push("The {ways[0].digit} in {grid.name(blocker)} rules out {square_list(ways, "and")}.")
  }

  causes
}

fn square_list(placements: [Placement], conjunction: Str) -> Text {
  display.list(placements.map(placement => grid.name(placement.square)), conjunction)
}

// As in "2 in r1c1 and r1c2; 7 in r1c2".
fn placement_list(placements: [Placement]) -> Text {
  by_digit = placements.sorted_by(each => (each.digit, each.square)).group_by(each => each.digit)
  by_digit.map((digit, group) => "{digit} in {square_list(group, "and")}").join("; ")
}
