// The words for each level of a hint. The first two levels are given only an area and a technique,
// so they have no digit to let slip.
import ./board { Board, Need }
import ./display
import ./grid { Digit, House, HouseKind, Placement, Square }
import ./techniques { Step, Technique }

// ## The first level

pub fn area(house: House) -> Text { "Look at {house_name(house)}." }

const ordinals: List<Text> = [
  "first", "second", "third", "fourth", "fifth", "sixth", "seventh", "eighth", "ninth",
]

const box_names: List<Text> = [
  "top-left", "top-middle", "top-right",
  "middle-left", "center", "middle-right",
  "bottom-left", "bottom-middle", "bottom-right",
]

fn house_name(house: House) -> Text {
  which = if house.kind is :box { box_names[house.index] } else { ordinals[house.index] }
  "the {which} {house.kind.name}"
}

// ## The second level

pub fn technique(kind: Technique) -> Text {
  if kind.gives_digit() { what_to_look_for(kind) } else { "{what_to_look_for(kind)}\n{way_on}" }
}

// Hints ignore pencil marks, so crossing out the right one wouldn't get a solver past this hint.
const way_on: Text = "This step only rules digits out. If you find it yourself, "
  + "still type \"more\", so that my next hint can build on it."

fn what_to_look_for(kind: Technique) -> Str {
  match kind {
    :last_square => "Look for a last square. Only one is left to fill, so what's missing?"
    :cross_hatching =>
      "Try cross-hatching. Some digit is shut out of all but one square of the box."
    :hidden_single => "Look for a hidden single: a digit that fits only one square of the line."
    :naked_single => "Look for a naked single: a square where only one digit fits."
    :pointing => "Try pointing. Some digit's places in the box all lie in one line."
    :claiming => "Try claiming. Some digit's places in the line all lie in one box."
    :naked_pair => "Look for a naked pair: two squares that allow only the same two digits."
    :hidden_pair => "Look for a hidden pair: two digits that fit only the same two squares."
    :naked_triple => "Look for a naked triple: three squares with only three digits between them."
    :hidden_triple => "Look for a hidden triple: three digits with only three squares between them."
    :x_wing => """
      Look for an X-wing. In this line and another, some digit is held to the
      same two crossing lines.
      """
    :xy_wing => """
      Look for an XY-wing. A square here allows just two digits, and each
      would force the same third digit into another square.
      """
    :swordfish => """
      Look for a swordfish. In this line and two others, some digit is held to
      the same three crossing lines.
      """
    :naked_quad => "Look for a naked quad: four squares with only four digits between them."
    :hidden_quad => "Look for a hidden quad: four digits with only four squares between them."
  }
}

// ## The last level

pub fn reasoning(board: Board, step: Step) -> Text {
  var lines = step.deduction.premises.flat_map(need => premise(board, need))
  if argument(board, step) is some(sentence) { lines.push(sentence) }
  lines.push(match step.deduction.conclusion {
    :place(placement) => "So {statement(placement)}."
    :rule_out(placements) => "So you can rule out {placement_list(placements)}."
  })

  lines.join("\n")
}

// Says how the premises lead to the conclusion. A single speaks for itself.
fn argument(board: Board, step: Step) -> Text? {
  used_up = step.deduction.used_up
  digits = used_up.filter_map(need => if need is :place_for(digit, _) { some(digit) } else { none })
  places =
    display.list(used_up.sorted_by(need => need.way(0).square).map(need => place_name(need)), "and")
  match step.technique.family {
    :single => none
    :confined => "Whichever it is, it's in {places}, which can have only one {digits[0]}."
    :naked_set => {
      taken = display.digit_list(digits.sorted(), "and")
      "Between them, those squares use up the {taken} of {house_name(step.deduction.area)}."
    }
    :hidden_set => "Between them, those digits fill {places}, and leave no room for any other."
    :fish => "Between them, those lines use up the {digits[0]}s of {places}."
    :wing => wing_argument(board, step.deduction.premises)
  }
}

fn wing_argument(board: Board, premises: [Need]) -> Text {
  pivot = board.options(premises[0])
  var text = ""
  for at, supposed in pivot {
    forced = board.options(premises[at + 1]).first_where(option => option.digit != supposed.digit)
      else panic("a wing has two options")
    text.add("If {statement(supposed)}, then {statement(forced)}.\n")
  }

  "{text}Either way, that digit is shut out of any square that shares a line or a box with both."
}

fn statement(placement: Placement) -> Text { "{grid.name(placement.square)} is {placement.digit}" }

fn place_name(need: Need) -> Text {
  match need {
    :digit_for(square) => grid.name(square)
    :place_for(_, house) => house_name(house)
  }
}

// Says which options a need has left, and why it has lost each of the others.
fn premise(board: Board, need: Need) -> List<Text> {
  options = board.options(need)
  lost = need.ways().filter(way => board.digits[way.square] is none and not board.allows(way))
  (question, causes, answer) = match need {
    :digit_for(square) => (
      "What can go in {grid.name(square)}?",
      digits_in_sight(board, square),
      display.digit_list(options.map(option => option.digit), "or"),
    )
    :place_for(digit, house) => (
      "Where can {digit} go in {house_name(house)}?",
      squares_shut_out(board, lost),
      display.square_list(squares_of(options), "or"),
    )
  }

  var lines: List<Text> = [question]
  for cause in causes { lines.push("- {cause}") }

  earlier = lost.filter(way => grid.find_repeat(board.digits, way) is none)
  if not earlier.is_empty() {
    lines.push("- Earlier hints ruled out {placement_list(earlier)}.")
  }

  lines.push("- That leaves {answer}.")
  lines
}

// The fullest house comes first, since it may be the only one that's needed.
fn digits_in_sight(board: Board, square: Square) -> List<Text> {
  in_sight = HouseKind.all.map(kind => (kind, placed_in(board, grid.house_of(kind, square))))
  var causes = List<Text>(), named = List<Digit>()
  for (kind, placed) in in_sight.sorted_by(((_, digits)) => -digits.size) {
    digits = placed.filter(digit => not named.has(digit))
    if digits.is_empty() { continue }
    causes.push("Its {kind.name} already has {display.digit_list(digits, "and")}.")
    named.extend(digits)
  }

  causes
}

fn placed_in(board: Board, house: House) -> List<Digit> {
  List.filled_by(9, at => house.square(at)).filter_map(square => board.digits[square]).sorted()
}

fn squares_shut_out(board: Board, lost: [Placement]) -> List<Text> {
  var causes = List<Text>()
  for blocker in 0..81 {
    ways = lost.filter(way => grid.find_repeat(board.digits, way) == blocker)
    if ways.is_empty() { continue }
    shut_out = display.square_list(squares_of(ways))
    causes.push("The {ways[0].digit} in {grid.name(blocker)} rules out {shut_out}.")
  }

  causes
}

fn squares_of(placements: [Placement]) -> List<Square> { placements.map(each => each.square) }

// As in "2 in r1c1 and r1c2; 7 in r1c2".
fn placement_list(placements: [Placement]) -> Text {
  by_digit = placements.sorted_by(each => (each.digit, each.square)).group_by(each => each.digit)
  by_digit.map((digit, group) => "{digit} in {display.square_list(squares_of(group))}").join("; ")
}
