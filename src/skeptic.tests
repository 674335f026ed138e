// A solver who takes nothing on trust. It reads the words of a hint, and checks each line against
// its own paper. It never sees the solution or a `Deduction`, and shares no logic with the coach.
import ./grid { Digit, Grid, Placement, Square }
import ./techniques { Technique }
import ./textbook { are_neighbors }
import ./wording { blanks }

pub data Paper { digits: Grid, ruled_out: List<Placement> = [] }

const placements: List<Placement> =
  List.filled_by(729, at => Placement { square: at / 9, digit: at % 9 + 1 })

fn Paper.is_possible(self, mark: Placement) -> Bool {
  @digits[mark.square] is none and not @ruled_out.has(mark) and every other in 0..81 {
    @digits[other] != mark.digit or not are_neighbors(other, mark.square)
  }
}

// Checks the three levels of a hint. Notes what it rules out, or returns the digit that it gives.
pub fn Paper.hear(edit self, technique: Technique, levels: [Text]) -> Placement? {
  var reading = Reading {}
  lines = levels[2].lines()
  for line in lines[..lines.size - 1] { reading.read(self, line) }

  [name] =
    levels[0].lines().flat_map(line => blanks(line, "Look at _.")) else panic("no area is named")
  expect levels[1].contains(textbook.name_of(technique).trim_suffix(" in a line"))
  expect reading.questions.all(question => question.is_answered)
  expect reading.is_example_of(technique, wording.house(name), self)

  // A solver who stops at the second level has to know if later hints depend on hearing the last.
  ending = lines[lines.size - 1]
  expect levels[1].contains("still type \"more\"") == ending.starts_with("So you can rule out")

  if blanks(ending, "So _ is _.") is [square, digit] {
    given = wording.placement(square, digit)
    expect reading.questions.map(question => question.left) == [[given]]
    return given
  }

  [listed] = blanks(ending, "So you can rule out _.") else panic("can't read: {ending}")
  ruled_out = wording.placements(listed).sorted_by(mark => (mark.square, mark.digit))
  expect ruled_out == reading.shut_out.filter(mark => @is_possible(mark))
  @ruled_out.extend(ruled_out)
  none
}

// Checks the reply to `fits`, and to `fits` of each empty square among those asked about.
pub fn Paper.check_fits(self, asked: [Int], say: fn(Str) -> Text) {
  var lines = List<Text>()
  for row, squares in textbook.rows {
    var entries = List<Text>()
    for column, square in squares {
      if @digits[square] is not none { continue }
      name = "r{row + 1}c{column + 1}"
      possible = placements[square * 9..][..9].filter(mark => @is_possible(mark))
      digits = possible.map(mark => "{mark.digit}")
      entries.push(if digits.size > 1 { "{name}({digits.join(",")})" } else { "{name}(?)" })
      if asked.has(square) { check_list(say("fits {name}"), name, digits) }
    }

    if entries.size > 0 { lines.push(entries.join(" ")) }
  }

  (listed, why) = say("fits").cut_text("\nI have no list")
  expect listed == if lines.is_empty() { "There's no empty square." } else { lines.join("\n") }
  expect (why is not none) == listed.contains("?")
}

fn check_list(reply: Str, name: Str, digits: [Text]) {
  if digits.size > 1 {
    [listed] = blanks(reply, "{name} can take _.") else panic("can't read: {reply}")
    expect wording.items(listed, "or") == digits
  } else {
    [rest] = blanks(reply, "I have no list for {name}._") else panic("can't read: {reply}")
    expect not wording.has_digit(rest)
  }
}

// A question asks which digit goes in one square, or where one digit goes in a house.
data Question {
  squares: List<Int>,
  left: List<Placement>,  // the answers that no line has ruled out yet, in order
  is_answered: Bool = false,
}

// What the lines so far have established.
data Reading {
  questions: List<Question> = [],
  supposed: List<Placement> = [],
  forced: List<Placement> = [],  // by each of those
  shut_out: List<Placement> = [],
}

fn Reading.read(edit self, paper: Paper, line: Str) {
  if blanks(line, "What can go in _?") is [name] {
    square = wording.square(name)
    expect paper.digits[square] is none
    @questions.push(Question { squares: [square], left: in_square(square) })
  } else if blanks(line, "Where can _ go in _?") is [number, name] {
    (digit, house) = (wording.digit(number), wording.house(name))
    expect house.all(square => paper.digits[square] != digit)
    left = in_house(digit, house).filter(mark => paper.digits[mark.square] is none)
    @questions.push(Question { squares: house, left })
  } else if line.strip_prefix("- ") is some(point) {
    @questions[@questions.size - 1].read(paper, point)
  } else {
    @read_argument(line)
  }
}

fn in_square(square: Square) -> List<Placement> { placements.filter(mark => mark.square == square) }

fn in_house(digit: Digit, house: [Int]) -> List<Placement> {
  placements.filter(mark => mark.digit == digit and house.has(mark.square))
}

fn Question.read(edit self, paper: Paper, point: Str) {
  expect not @is_answered
  if blanks(point, "The _ in _ rules out _.") is [number, name, listed] {
    blocker = wording.placement(name, number)
    expect paper.digits[blocker.square] == blocker.digit
    for square in wording.squares(listed) {
      expect are_neighbors(blocker.square, square)
      @strike(Placement { square, digit: blocker.digit })
    }
  } else if blanks(point, "Its _ already has _.") is [kind, listed] {
    [square] = copy @squares else panic("the question isn't about a square")
    house = wording.house_around(square, kind)
    for digit in wording.digits(listed) {
      expect house.any(other => paper.digits[other] == digit)
      @strike(Placement { square, digit })
    }
  } else if blanks(point, "Earlier hints ruled out _.") is [listed] {
    for mark in wording.placements(listed) {
      expect paper.ruled_out.has(mark)
      @strike(mark)
    }
  } else {
    [listed] = blanks(point, "That leaves _.") else panic("can't read: {point}")
    if @squares.size == 1 {
      expect wording.digits(listed, "or") == @left.map(mark => mark.digit)
    } else {
      expect wording.squares(listed, "or") == @left.map(mark => mark.square)
    }

    @is_answered = true
  }
}

fn Question.strike(edit self, mark: Placement) {
  expect @left.has(mark)
  @left.retain(other => other != mark)
}

fn Reading.read_argument(edit self, line: Str) {
  if blanks(line, "Whichever it is, it's in _, which can have only one _.") is [house, digit] {
    @use_up([in_house(wording.digit(digit), wording.house(house))])
  } else if blanks(line, "Between them, those squares use up the _ of _.") is [digits, house] {
    @use_up(wording.digits(digits).map(digit => in_house(digit, wording.house(house))))
  } else if blanks(line, "Between them, those digits fill _, and leave no room for any other.")
      is [squares] {
    @use_up(wording.squares(squares).map(square => in_square(square)))
  } else if blanks(line, "Between them, those lines use up the _s of _.") is [digit, houses] {
    @use_up(wording.items(houses).map(name => in_house(wording.digit(digit), wording.house(name))))
  } else if blanks(line, "If _ is _, then _ is _.") is [square, digit, wing, wing_digit] {
    (supposed, forced) = (wording.placement(square, digit), wording.placement(wing, wing_digit))
    expect @questions.any(
      asked => asked.left.filter(mark => not repeats(mark, supposed)) == [forced]
    )
    @supposed.push(supposed)
    @forced.push(forced)
  } else {
    expect line
      == "Either way, that digit is shut out of any square that shares a line or a box with both."
    expect @supposed.size == 2 and @supposed == @questions[0].left
    @shut_out = placements.filter(mark => @forced.all(forced => repeats(mark, forced)))
  }
}

fn repeats(a: Placement, b: Placement) -> Bool {
  a.digit == b.digit and are_neighbors(a.square, b.square)
}

// Each place has room for just one of its placements. If as many questions, with no answer in
// common, can only be answered in those places, then nothing else fits there.
fn Reading.use_up(edit self, places: [List<Placement>]) {
  answers = @questions.flat_map(question => question.left)
  room = places.flat_map(place => place)
  expect places.size == @questions.size and Set.of(answers).size == answers.size
  expect answers.all(answer => room.has(answer))
  @shut_out = placements.filter(mark => room.has(mark) and not answers.has(mark))
}

// Returns whether the reasoning is what the first two levels told the solver to look for, and
// where.
fn Reading.is_example_of(self, technique: Technique, area: [Int], paper: Paper) -> Bool {
  asked = @questions.map(question => question.squares)
  is_box = textbook.boxes.any(box => box == area)
  is_single = @shut_out.is_empty() and asked.size == 1
  is_confined = not @shut_out.is_empty() and asked.size == 1
  is_naked = asked.all(squares => squares is [square] and area.has(square))
  is_hidden = asked.all(squares => squares == area)
  is_fish = asked[0] == area
    and (asked.all(line => textbook.rows.has(line))
      or asked.all(line => textbook.columns.has(line)))
  match technique {
    :last_square => is_single and is_naked and area.count(at => paper.digits[at] is none) == 1
    :cross_hatching => is_single and is_hidden and is_box
    :hidden_single => is_single and is_hidden and not is_box
    :naked_single => is_single and is_naked
    :pointing => is_confined and is_hidden and is_box
    :claiming => is_confined and is_hidden and not is_box
    :naked_pair => is_naked and asked.size == 2
    :hidden_pair => is_hidden and asked.size == 2
    :naked_triple => is_naked and asked.size == 3
    :hidden_triple => is_hidden and asked.size == 3
    :x_wing => is_fish and asked.size == 2
    :xy_wing => @supposed is [pivot, _] and area.has(pivot.square)
    :swordfish => is_fish and asked.size == 3
    :naked_quad => is_naked and asked.size == 4
    :hidden_quad => is_hidden and asked.size == 4
  }
}
