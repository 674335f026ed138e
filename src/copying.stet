// A copy of the paper while it's being typed in and checked. It's given only the game's page, so
// nothing here can change the game or consult the solution.
import ./display
import ./game { Move, Page, Writing }
import ./grid { Digit, Placement, Square }
import ./rows { Rows, how_to_correct }

pub const instructions = """
  Type each row as it is on your paper, with the digits in print and in
  pen, and a dot for any other square.

    same              leave the next row alone
    row 3 198...56.   type a row again
    show              see the grid as it would become
    done              record the copy, once you've checked all nine rows
    back              drop the copy
  """

// What was typed for a square. A row that's left alone is never filled in from the game, which
// another connection may yet change.
pub type Entry = same | dot | digit(Digit)

pub data Change { square: Square, was: Writing, now: Writing }

pub fn Change.move(self) -> Move { Move { square: @square, writing: @now } }

pub type Draft {
  pub readonly entries: rows.SoFar<Entry> = [],
  pub readonly shown: List<Change> = [],  // what the latest check said would change
}

pub fn Draft.new() -> Draft { Draft {} }

pub fn Draft.is_complete(self) -> Bool { rows.count(@entries) == 9 }

pub fn Draft.prompt(self) -> Text {
  if @is_complete() { "copy check" } else { "copy {rows.count(@entries) + 1}" }
}

// ## Typing

pub fn Draft.respond(edit self, page: Page, words: [Str]) -> Text {
  match words {
    ["help" | "commands" | "?"] => instructions
    ["show"] => if @is_complete() { @check(page) } else { display.written_grid(@laid_over(page)) }
    ["same"] if @is_complete() => rows.Misfit.no_row_left.describe()
    ["same"] => @set_entries(page, @entries.size, List.filled(9, Entry.same))
    else => @type_rows(page, words) catch misfit { misfit.describe() }
  }
}

fn Draft.type_rows(edit self, page: Page, words: [Str]) -> Text {
  typed = rows.parse(words, rows.count(@entries))
    else return "I didn't follow that, and you're still copying. Type \"help\" or \"back\"."
  if first_misprint(page, typed) is some(square) {
    return "{grid.name(square)} is printed, so it has to be copied as it is. Please try again."
  }

  entries =
    typed.squares.map(square => if square is some(digit) { Entry.digit(digit) } else { Entry.dot })
  @set_entries(page, typed.start, entries)
}

// Returns the first square whose printed digit was left out or altered.
fn first_misprint(page: Page, typed: Rows) -> Square? {
  for at, digit in typed.squares {
    printed = page.printed[typed.start + at]
    if printed is not none and printed != digit { return typed.start + at }
  }

  none
}

fn Draft.set_entries(edit self, page: Page, start: Size, entries: [Entry]) -> Text {
  @entries = rows.overwrite(@entries, start, entries)
  if @is_complete() { @check(page) } else { "" }
}

// ## What it means

// Returns what a square would hold once the copy was recorded.
pub fn Draft.writing(self, page: Page, square: Square) -> Writing {
  // A copy never pencils, and takes away only pen that the paper lacks, or what a digit replaces.
  claim if result != page.writings[square] {
    match result {
      :pen(digit) => @entries.get(square) == :digit(digit)
      :blank => @entries.get(square) == :dot and page.writings[square] is :pen(_)
      :pencil(_) => false
    }
  }

  // Where a row was typed, the pen then matches it.
  claim if page.printed[square] is none {
    match @entries.get(square) {
      some(:digit(digit)) => result == :pen(digit)
      some(:dot) => result is not :pen(_)
      some(:same) | none => true
    }
  }

  was = page.writings[square]
  if page.printed[square] is not none { return was }
  match @entries.get(square) {
    some(:digit(digit)) => :pen(digit)
    some(:dot) => if was is :pen(_) { :blank } else { was }
    some(:same) | none => was
  }
}

pub fn Draft.changes(self, page: Page) -> List<Change> {
  // Just the squares that would differ are listed, once each and in reading order.
  claim every change in result {
    change.was == page.writings[change.square]
      and change.now == @writing(page, change.square)
      and change.now != change.was
      and page.printed[change.square] is none
  }

  claim every square in 0..81 {
    @writing(page, square) == page.writings[square] or result.any(change => change.square == square)
  }

  claim every b in 0..result.size {
    every a in 0..b { result[a].square < result[b].square }
  }

  grid.all_squares()
    .map(square => Change { square, was: page.writings[square], now: @writing(page, square) })
    .filter(change => change.now != change.was)
}

// ## Checking

// Returns the page as it would become.
fn Draft.laid_over(self, page: Page) -> Page {
  Page { ..page, writings: List.filled_by(81, square => @writing(page, square)) }
}

pub fn Draft.check(edit self, page: Page) -> Text {
  claim @entries == old @entries and @shown == @changes(page)
  claim before describe(listed) { listed == (old self).changes(page) }

  @shown = @changes(page)
  copied = @laid_over(page)
  "{display.written_grid(copied)}\n{describe(@shown)}{@warnings(copied)}{what_next}"
}

const what_next: Text =
  "If this matches your paper, type \"done\". To drop it, type \"back\".\n{how_to_correct}"

fn describe(changes: [Change]) -> Text {
  if changes.is_empty() { return "No square would change.\n" }
  listing("New", changes.filter(change => change.was is not :pen(_)))
    + listing("Changed", changes.filter(change => change.was is :pen(_) and change.now is :pen(_)))
    + listing("Emptied", changes.filter(change => change.now is :blank))
}

fn listing(heading: Str, changes: [Change]) -> Text {
  if changes.is_empty() { return "" }
  "{heading}: {display.square_list(changes.map(change => change.square))}.\n"
}

// This remarks only on what anyone could see on the paper.
fn Draft.warnings(self, copied: Page) -> Text {
  digits = copied.digits()
  var text = ""
  for square, entry in @entries {
    if entry is :digit(digit)
        and copied.printed[square] is none
        and grid.find_repeat(digits, Placement { square, digit }) is some(other) {
      text.add("Careful: {grid.name(square)} repeats {grid.name(other)}.\n")
    }
  }

  text
}
