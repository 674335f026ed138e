// A plain model of the easy puzzle's moves, copies and rescues, written from README.md and
// NOTES.md. It shares no logic with the coach, and checks only the words that a solver would see.
import ./samples
import ./skeptic
import ./wording { blanks }

// There are few squares and digits, so that moves often meet. r1c1 is printed.
table Spot | square: Int {
  r1c1     | 0
  r1c3     | 2
  r1c9     | 8
  r5c5     | 40
  r9c1     | 72
}

type Choice = right | wrong | other_wrong

fn Spot.digit(self, choice: Choice) -> Int {
  (Int(samples.easy_solution[@square] - '1') + Int(choice)) % 9 + 1
}

fn Spot.digits(self, choices: [Choice]) -> List<Int> {
  Choice.all.filter(choice => choices.has(choice)).map(choice => @digit(choice)).sorted()
}

// The pen digits that a copy has. The row that has `skipped` is typed as `same`.
pub data CopiedPen { r1c3: Choice?, r1c9: Choice?, r5c5: Choice?, r9c1: Choice?, skipped: Spot? }

fn CopiedPen.digit(self, spot: Spot) -> Int? {
  choice = match spot {
    :r1c1 => some(Choice.right)
    :r1c3 => @r1c3
    :r1c9 => @r1c9
    :r5c5 => @r5c5
    :r9c1 => @r9c1
  }

  spot.digit(try choice)
}

fn CopiedPen.skips(self, row: Int) -> Bool { @skipped is some(spot) and spot.square / 9 == row }

fn CopiedPen.lines(self) -> List<Text> {
  var squares = samples.easy.char_list().map(c => "{c}")
  for spot in Spot.all {
    if @digit(spot) is some(digit) { squares[spot.square] = "{digit}" }
  }

  List.filled_by(9, row => if @skips(row) { "same" } else { squares[row * 9..][..9].join("") })
}

pub type Action =
  | pen(Spot, Choice)
  | pencil(Spot, Choice, Choice)
  | cross(Spot, Choice)
  | erase(Spot)
  | copy_in(CopiedPen)
  | undo
  | mend

type Tool = pen | pencil | eraser

// The entries of one copy have the same `batch`.
data Entry { spot: Spot, digits: List<Int> = [], tool: Tool = :eraser, batch: Int? = none }

fn Entry.is_wrong(self) -> Bool {
  @tool is not :eraser and not @digits.has(@spot.digit(:right))
}

pub type Notebook { entries: List<Entry> = [] }

pub fn Notebook.new() -> Notebook { Notebook {} }

fn Notebook.entry(self, spot: Spot) -> Entry {
  @entries.last_where(entry => entry.spot == spot) else Entry { spot }
}

fn Notebook.write(edit self, take entry: Entry) {
  if entry.spot is not :r1c1 { @entries.push(entry) }
}

// Takes an action in the model, and returns the lines that ask the coach for the same.
pub fn Notebook.act(edit self, action: Action) -> List<Text> {
  match action {
    :pen(spot, choice) => {
      @write(Entry { spot, digits: [spot.digit(choice)], tool: :pen })
      ["{spot.name} {spot.digit(choice)}"]
    }
    :pencil(spot, a, b) => {
      if @entry(spot).tool is not :pen {
        @write(Entry { spot, digits: spot.digits([a, b]), tool: :pencil })
      }

      ["pencil {spot.name} {spot.digit(a)}{spot.digit(b)}"]
    }
    :cross(spot, choice) => {
      (was, crossed) = (@entry(spot), spot.digit(choice))
      if was.tool is :pencil and was.digits.has(crossed) {
        @write(Entry { ..was, batch: none, digits: was.digits.filter(digit => digit != crossed) })
      }

      ["cross {spot.name} {crossed}"]
    }
    :erase(spot) => {
      @write(Entry { spot })
      ["erase {spot.name}"]
    }
    :copy_in(copied) => {
      batch = @entries.size
      for spot in Spot.all {
        if copied.skips(spot.square / 9) { continue }
        was = @entry(spot)
        if copied.digit(spot) is some(digit) {
          if was.tool is not :pen or was.digits[0] != digit {
            @write(Entry { spot, digits: [digit], tool: :pen, batch })
          }
        } else if was.tool is :pen {
          @write(Entry { spot, batch })
        }
      }

      ["copy"] + copied.lines() + ["done"]
    }
    :undo => {
      if @entries.pop()?.batch is some(batch) { @entries.retain(entry => entry.batch != batch) }
      ["undo"]
    }
    :mend => {
      for spot in Spot.all {
        if @entry(spot).is_wrong() { @write(Entry { spot }) }
      }

      ["rescue", "mend"]
    }
  }
}

pub fn Notebook.compare(self, say: fn(Str) -> Text) {
  expect say("moves") == @listing()
  expect say("rescue") == @rescue()
  @check_grid(say("show").lines())

  var paper = skeptic.Paper { digits: samples.grid_of(samples.easy) }
  for spot in Spot.all {
    entry = @entry(spot)
    if entry.tool is :pen { paper.digits[spot.square] = entry.digits[0] }
  }

  paper.check_fits(Spot.all.map(spot => spot.square), say)
}

fn Notebook.listing(self) -> Text {
  var lines = List<Text>()
  for at, entry in @entries {
    what = if entry.tool is :pen {
      "{entry.digits[0]} in {entry.spot.name}"
    } else if entry.tool is :eraser {
      "{entry.spot.name} emptied"
    } else if entry.digits.is_empty() {
      "every mark crossed out in {entry.spot.name}"
    } else {
      "{entry.digits.map(digit => "{digit}").join(" or ")} pencilled in {entry.spot.name}"
    }

    lines.push("Move {at + 1}: {what}{if entry.batch is none { "" } else { " (copied)" }}")
  }

  if lines.is_empty() { "You haven't made a move yet." } else { lines.join("\n") }
}

fn Notebook.rescue(self) -> Text {
  // A mistake stands if its square has been wrong ever since.
  stands = List.filled_by(@entries.size, at => {
    @entries[at..].all(later => later.spot != @entries[at].spot or later.is_wrong())
  })

  first = stands.find(true) else return "There's no mistake in anything that you have written."
  batch = @entries[first].batch
  var text = if batch is some(start) {
    @blame_copy(start, stands)
  } else {
    "You first went wrong at move {first + 1}, in {@entries[first].spot.name}.\n"
  }

  if @names(entry => entry.is_wrong() and entry.tool is :pen) is some(names) {
    text.add("Strike out what's in pen in {names}.\n")
  }

  if @names(entry => entry.is_wrong() and entry.tool is :pencil) is some(names) {
    text.add("Rub out the pencil marks in {names}.\n")
  }

  since = @entries[batch else first..]
  kept = @names(entry => entry.digits.size > 0 and not entry.is_wrong() and since.has(entry))
  text.add(
    if batch is none {
      kept.map(names => "Of your later entries, you can keep {names}.")
        else "There's no later entry to keep."
    } else {
      kept.map(names => "Of that copy and anything since, you can keep {names}.")
        else "There's nothing to keep from that copy or since."
    }
  )

  """
    {text} Everything earlier is fine.
    Type "mend" to empty the wrong squares, or "back" to leave them.
    """
}

fn Notebook.blame_copy(self, start: Int, stands: [Bool]) -> Text {
  size = @entries.count(entry => entry.batch == start)
  moves = if size == 1 { "move {start + 1}" } else { "moves {start + 1} to {start + size}" }
  var suspects = List<Text>()
  for at in start..start + size {
    if stands[at] { suspects.push(@entries[at].spot.name) }
  }

  last = suspects.pop() else panic("the first mistake is in this copy")
  if suspects.is_empty() {
    return "You first went wrong in the copy at {moves}, in {last}.\n"
  }

  "You first went wrong in the copy at {moves}, in {suspects.join(", ")} or {last}. "
    + "I can't tell which came first.\n"
}

fn Notebook.names(self, holds: fn(Entry) -> Bool) -> Text? {
  var names: List<Text> = Spot.all.filter(spot => holds(@entry(spot))).map(spot => copy spot.name)
  last = try names.pop()
  if names.is_empty() { last } else { "{names.join(", ")} and {last}" }
}

fn Notebook.check_grid(self, lines: [Str]) {
  var squares = samples.easy.char_list().map(c => if c == '.' { "{c}" } else { "[{c}]" })
  var marks = List<Text>()
  for spot in Spot.all {
    entry = @entry(spot)
    digits = entry.digits.map(digit => "{digit}").join(",")
    if entry.tool is :pen {
      squares[spot.square] = digits
    } else if entry.tool is :pencil {
      squares[spot.square] = "*"
      marks.push(if digits == "" { "{spot.name}(none)" } else { "{spot.name}({digits})" })
    }
  }

  rows = lines.filter(line => line.starts_with("r")).map(line => line[2..].replace("|", ""))
  expect rows.join(" ").words().list().join(" ") == squares.join(" ")
  expect lines.flat_map(line => blanks(line, "* Pencil marks: _")).join("") == marks.join(" ")
}
