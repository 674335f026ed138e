// These tests run the real main on a simulated network, disk and clock.
import tasks
import server/scenarios {
  checkpoint, close, day, kill, move_clock, power_loss, send_sigterm, set_disk_fault, start, wait,
  write_bytes, write_bytes_until, write_file,
}
import ./client { guess, reach_check, reach_pointing, send, start_game, unwrapped, wrong_code }
import ./devices { DiskHealth, Whereabouts, set_disk_failing }
import ./samples
import ./wording { has_digit }

with scenarios, DiskHealth = devices.Health {}, Whereabouts = devices.Address {}

fn with_server(program: concurrent fn() -> u8 = main, scene: fn()) {
  scenarios.run(program, settings: ["--listen", "127.0.0.1:8090"], scene)
}

fn on_worn_disk() -> u8 {
  with Disk = devices.WornDisk {} { main() }
}

fn in_public() -> u8 {
  with Net = devices.PublicCallers {} { main() }
}

// ## Beginning and leaving

test "the coach greets, prompts and says goodbye" {
  with_server(() => {
    greeting = write_bytes("a", "", 1s).bytes()
    expect greeting.starts_with("Good morning!") and greeting.ends_with("\r\nrow 1> ")
    expect send("a", "53..7....\r") == "row 2> "
    expect send("a", "oops").ends_with("row 2> ")
    expect send("a", "NEW").ends_with("row 1> ")
    goodbye = write_bytes("a", "quit\n", 5s)
    expect goodbye.bytes() == "Goodbye.\r\n" and goodbye.is_closed()
  })
}

test "a half-typed puzzle can be seen, but not started or skipped ahead in" {
  with_server(() => {
    for row in ["53..7....", "6..195..."] { _ = send("a", row) }
    shown = send("a", "show")
    rows = shown.lines().filter(line => line.ends_with("|")).map(line => copy line[3..])
    expect rows
      == [
        "| [5] [3]  .  |  .  [7]  .  |  .   .   .  |",
        "| [6]  .   .  | [1] [9] [5] |  .   .   .  |",
      ] + List.filled<Text>(7, "|  .   .   .  |  .   .   .  |  .   .   .  |")
    expect shown.ends_with("row 3> ")
    expect send("a", "start") == "First I need nine rows that have exactly one solution.\r\nrow 3> "
    expect send("a", "row 4 8...6...3") == "Row 3 comes first.\r\nrow 3> "
    expect send("a", "") == "row 3> "
  })
}

test "a puzzle without exactly one solution is refused" {
  with_server(() => {
    expect send("a", ".".repeat(81)).contains("more than one solution")
    expect send("a", "start").ends_with("exactly one solution.\r\ncheck> ")
  })
}

test "each solver has a game of their own" {
  with_server(() => {
    expect start_game("ann") != start_game("bo")
    expect send("ann", "R1C3 4") == "Move 1: 4 in r1c3.\r\nplay> "
    expect send("bo", "moves").starts_with("You haven't made a move yet.")
  })
}

// secrecy.stet proves this of the other commands.
test "start, resume, new and quit don't say whether anything is wrong" {
  move = each("r1c3 4", "r1c3 1", "pencil r1c3 14", "pencil r1c3 12")
  with_server(() => {
    resume = start_game("a")
    way_back = "To come back to this game later, type: {resume}\r\n"
    instructions = send("b", "help").cut_text("row 1> ").1 else panic("there's no prompt")
    expect send("a", move).starts_with("Move 1")
    shown = send("a", "show")

    expect send("a", "start") == "This game has already started.\r\nplay> "
    expect send("a", "new") == "{way_back}{instructions}"
    expect send("a", resume) == "Welcome back.\r\n{shown}"
    expect send("a", "quit") == "{way_back}Goodbye.\r\n"
  })
}

test "a code that's missing, cut short or too long opens no game, and leaves this one open" {
  with_server(() => {
    resume = start_game("a")
    for line in [
      "resume",
      "resume -",
      "resume é",
      resume[..resume.size - 1],
      resume + "b".repeat(1_000),
    ] {
      expect send("a", line).starts_with("I have no game")
    }

    expect send("a", "r1c3 4").starts_with("Move 1")
  })
}

test "a hint doesn't carry over into another game of the same puzzle" {
  with_server(() => {
    other = start_game("b")
    _ = start_game("a")
    for line in ["hint", "more", other] { _ = send("a", line) }
    expect send("a", "more").starts_with("There's no hint under way.")
  })
}

// ## The examples in README.md

const readme: [u8] = embed "../README.md"

// A `…` in what's shown stands for any text.
fn reads_as(reply: Str, shown: Str) -> Bool {
  if not shown.contains("…") { return reply == shown }
  not wording.blanks(reply, shown.replace("…", "_")).is_empty()
}

test "the examples run as they're shown, one after another" {
  page = readme.utf8_lossy()
  examples = page.cut_text("## A morning's puzzle").1 else panic("README.md has no examples")
  with_server(() => {
    var reply = write_bytes("a", "", 1s).bytes().utf8_lossy(), shown = "…"
    for line in examples.lines().filter_map(each => each.strip_prefix("    ")) {
      if line.cut_text("> ") is (prompt, some(typed)) {
        expect reads_as(reply, "{shown}{prompt}> ")
        reply = send("a", typed)
        shown = ""
      } else {
        shown.add(if line == "…" { "…" } else { "{line}\r\n" })
      }
    }

    expect reads_as(reply, "{shown}rescue> ")
  })
}

// ## Stopping and coming back

test "a puzzle is found by its code after a power failure" {
  with_server(() => {
    resume = start_game("before")
    power_loss()
    start([])
    expect send("after", resume).contains("r1 | [5] [3]  .  |  .  [7]  .  |  .   .   .  |")
    expect send("after", "resume bbbb-bbbb-bbbb").contains("no game")
  })
}

test "a shutdown doesn't wait for an idle solver" {
  with_server(() => {
    _ = send("a", samples.easy)
    since = checkpoint()
    send_sigterm()
    expect since.exit_codes() == [0]
    elapsed_ms = checkpoint().at - since.at
    expect elapsed_ms < 1000
  })
}

// Checks a game that has had a ruling-out hint, a move, a copy and pencil marks.
fn expect_morning_kept(connection: Str, resume: Str) {
  shown = send(connection, resume.upper_ascii().replace("-", " "))
  expect shown.contains("r4 |  3  [6] [8] |  .  [1]  .  |  .  [7] [4] |")
  expect shown.ends_with("* Pencil marks: r9c1(5,9)\r\nRuled out by hints: r4c4(9)\r\nplay> ")
  expect send(connection, "moves").lines() == [
    "Move 1: 1 in r3c8",
    "Move 2: 3 in r4c1 (copied)",
    "Move 3: 5 or 9 pencilled in r9c1",
    "play> ",
  ]
}

test "the coach says that it's closing, and has the whole game when it's back" {
  with_server(() => {
    resume = start_game("before", samples.nearly_done)
    for line in ["hint", "more", "more", "r3c8 1"] { _ = send("before", line) }
    _ = reach_check("before", ["same", "same", "same", "368.1..74"])
    for line in ["done", "pencil r9c1 59"] { _ = send("before", line) }

    send_sigterm()
    expect send("before", "")
      == "\r\nThe coach is closing for now. A game that you've started is saved.\r\n"
    start([])
    expect_morning_kept("after", resume)
  })
}

// The same game, as a build with the layout in saved/0003 left its data folder. Only the zeros that
// it had reserved are gone.
const old_data = embed "old_data/"

test "a game that an older build saved still opens, and can be played on" {
  with_server(() => {
    send_sigterm()
    for (name, contents) in old_data { write_file("data/{name}", contents) }
    start([])

    resume = "resume yqgq-bbhd-zxxn"
    expect_morning_kept("a", resume)
    expect send("a", "r3c9 5").starts_with("Move 4")
    start([])
    _ = send("b", resume)
    expect send("b", "undo").starts_with("Took back move 4: 5 in r3c9.")
    expect_morning_kept("b", resume)
  })
}

test "what a hint ruled out outlasts an undo and a power failure" {
  with_server(() => {
    resume = start_game("before", samples.moderate)
    reach_pointing("before")
    expect send("before", "more").contains("So you can rule out 7 in r2c1 and r2c3.")
    if each(true, false) { expect send("before", "undo").starts_with("Took back") }
    shown = send("before", "show")
    expect shown.contains("Ruled out by hints: r2c1(7) r2c3(7)\r\n")

    power_loss()
    start([])
    expect send("after", resume).ends_with("row 1> Welcome back.\r\n{shown}")
  })
}

test "a hint counts as told once the last more is answered, even if that's never read" {
  with_server(() => {
    resume = start_game("a", samples.nearly_done)
    for line in ["hint", "more"] { _ = send("a", line) }
    _ = write_bytes("a", "more\n", 0s)
    wait(1s)
    close("a")
    _ = send("b", resume)
    expect send("b", "fits r4c4") == "r4c4 can take 3 or 5.\r\nplay> "
  })
}

// ## Sharing a game

const changed = "The game has been changed from another connection, so I'll look again. "

const caution: Text = "A digit that you've written is wrong, and \"rescue\" will find it. "
  + "My hints treat any such square as empty. "

const first_area = "Look at the top-middle box."

test "moves that are made in one game at once are all kept" {
  with_server(() => {
    resume = start_game("owner")
    for i in 0..3 { _ = send("guest-{i}", resume) }

    moves = ["r1c3 4", "r1c4 6", "r1c6 8"]
    replies = simulate(only: [], () => tasks.map_index(3, i => send("guest-{i}", moves[i])))
    expect replies.map(reply => copy reply[..6]).sorted() == ["Move 1", "Move 2", "Move 3"]
    expect send("owner", "show").contains("r1 | [5] [3]  4  |  6  [7]  8  |")
  })
}

test "a hint begins again if another connection has made its move" {
  with_server(() => {
    _ = send("b", start_game("a"))
    for line in ["hint", "more"] { expect send("a", line).ends_with("hint> ") }
    expect send("b", "more").starts_with("There's no hint under way.")
    _ = send("b", "r1c6 8")

    reply = send("a", "more")
    expect reply.contains("Look at") and not has_digit(reply)
  })
}

test "a hint begins again, with the caution, if another connection writes a wrong digit" {
  has_heard_technique = each(false, true)
  with_server(() => {
    _ = send("b", start_game("a"))
    expect send("a", "hint").starts_with(first_area)
    if has_heard_technique { _ = send("a", "more") }
    _ = send("b", "r1c6 2")

    expect unwrapped(send("a", "more")).starts_with("{changed}{caution}{first_area}")
    expect send("a", "more").starts_with("Try cross-hatching.")
    expect send("a", "more").ends_with("So r1c6 is 8.\r\nplay> ")
  })
}

test "a hint begins again, with no caution, if another connection takes back the wrong digit" {
  with_server(() => {
    _ = send("b", start_game("a"))
    _ = send("a", "r1c3 1")
    expect unwrapped(send("a", "hint")).starts_with("{caution}{first_area}")
    _ = send("b", "undo")
    expect unwrapped(send("a", "more")).starts_with("{changed}{first_area}")
  })
}

test "a hint carries on if another connection leaves its caution the same" {
  with_server(() => {
    _ = send("b", start_game("a"))
    for line in ["r1c3 1", "hint"] { _ = send("a", line) }
    _ = send("b", "r9c1 2")
    expect unwrapped(send("a", "more"))
      == "Try cross-hatching. Some digit is shut out of all but one square of the box. "
        + "Type \"more\" for the answer and why, or \"back\" to carry on. hint> "
    _ = send("b", "pencil r1c4 2")
    expect send("a", "more").ends_with("So r1c6 is 8.\r\nplay> ")
  })
}

test "a rescue doesn't mend a mistake that it hasn't shown" {
  with_server(() => {
    _ = send("b", start_game("a"))
    _ = send("a", "r1c3 1")
    expect send("a", "rescue").ends_with("rescue> ")
    _ = send("b", "r1c4 2")
    expect send("a", "mend").contains("Strike out what's in pen in r1c3 and r1c4.")
    expect send("a", "mend").ends_with("Everything that's left is right.\r\nplay> ")
  })
}

test "a rescue has nothing to mend once another connection has put the mistake right" {
  with_server(() => {
    _ = send("b", start_game("a"))
    for line in ["r1c3 1", "rescue"] { _ = send("a", line) }
    _ = send("b", "r1c3 4")
    expect unwrapped(send("a", "mend"))
      == "{changed}There's no mistake in anything that you have written. play> "
    expect send("a", "moves") == "Move 1: 1 in r1c3\r\nMove 2: 4 in r1c3\r\nplay> "
  })
}

// ## Time

test "a solver can think for hours without being cut off" {
  with_server(() => {
    _ = start_game("a")
    wait(5h, jumps: 10)
    expect send("a", "r1c3 4").starts_with("Move 1")
  })
}

test "six hours of silence end the connection, but not the game" {
  with_server(() => {
    resume = start_game("a")
    wait(6h + 5m, jumps: 10)
    goodbye = write_bytes("a", "", 5s)
    expect goodbye.bytes().contains("It's been quiet") and goodbye.is_closed()
    expect send("b", resume).contains("Welcome back.")
  })
}

test "a line has ten minutes to be finished" {
  (pause, is_in_time) = each((9m, true), (11m, false))
  with_server(() => {
    _ = start_game("a")
    _ = write_bytes("a", "r1c3 ", 1s)
    wait(pause)
    expect send("a", "4").starts_with(if is_in_time { "Move 1" } else { "\r\nIt's been quiet" })
  })
}

test "a game is still there after years without a move" {
  with_server(() => {
    resume = start_game("a")
    move_clock(day * 3_650)
    wait(5s)
    expect send("b", resume).contains("row 1> Welcome back.")
    expect send("a", "r1c3 4").starts_with("Move 1")
  })
}

test "a game outlasts a start with the clock a year fast" {
  with_server(() => {
    resume = start_game("before")
    _ = send("before", "r1c3 4")
    for shift in [day * 365, day * -365] {
      send_sigterm()
      move_clock(shift)
      start([])
      wait(1m)
    }

    expect send("after", resume).contains("row 1> Welcome back.")
    expect send("after", "moves") == "Move 1: 4 in r1c3\r\nplay> "
    expect send("after", wrong_code) == "I have no game with that code.\r\nplay> "
  })
}

test "a game outlasts a slow clock's being put right" {
  with_server(() => {
    move_clock(day * -365)
    resume = start_game("before")
    _ = send("before", "r1c3 4")
    move_clock(day * 365)
    wait(1m)
    expect send("before", "r1c4 6") == "Move 2: 6 in r1c4.\r\nplay> "

    start([])
    _ = send("after", resume)
    expect send("after", "moves") == "Move 1: 4 in r1c3\r\nMove 2: 6 in r1c4\r\nplay> "
  })
}

// ## Copies

test "a copy is still a copy after a restart" {
  with_server(() => {
    resume = start_game("a")
    fresh = send("a", "show")
    _ = reach_check("a", ["531678..."])
    for line in ["row 5 4..853..1", "row 9 2...8..79", "done"] { _ = send("a", line) }
    expect send("a", "r9c1 3").starts_with("Move 6:")
    expect send("a", "r3c1 2").starts_with("Move 7:")

    kill()
    start([])
    _ = send("b", resume)
    expect unwrapped(send("b", "rescue")).starts_with(
      "You first went wrong in the copy at moves 1 to 5, in r1c3. "
        + "Strike out what's in pen in r1c3 and r3c1. "
        + "Of that copy and anything since, you can keep r1c4, r1c6, r5c5 and r9c1."
    )
    marked = send("b", "moves").lines()[..7].map(line => line.ends_with(" (copied)"))
    expect marked == [true, true, true, true, true, false, false]
    for number in [7, 6] {
      expect send("b", "undo").starts_with("Took back move {number}:")
    }

    expect send("b", "undo") == "Took back moves 1 to 5: copied from your paper.\r\nplay> "
    expect send("b", "show") == fresh
  })
}

test "undo takes back the game's last copy, whoever made it" {
  with_server(() => {
    _ = send("b", start_game("a"))
    _ = send("a", "r9c1 3")
    _ = reach_check("b", ["53467...."])
    _ = send("b", "done")
    expect send("a", "undo") == "Took back moves 2 to 3: copied from your paper.\r\nplay> "
  })
}

test "done checks afresh if another connection has altered what the copy would change" {
  with_server(() => {
    _ = send("b", start_game("a"))
    _ = reach_check("a", ["534.7...."])
    _ = send("b", "r1c4 6")
    check = send("a", "done")
    expect check.contains("New: r1c3.\r\nEmptied: r1c4.") and check.ends_with("copy check> ")
    expect send("b", "r9c1 3").starts_with("Move 2:")
    expect send("a", "done") == "Moves 3 to 4: copied from your paper.\r\nplay> "

    shown = send("b", "show")
    expect shown.contains("r1 | [5] [3]  4  |  .  [7]") and shown.contains("r9 |  3 ")
  })
}

test "done doesn't write over anything that came after the last check" {
  (earlier, meanwhile) = each(("r1c3 1", "r1c3 2"), ("erase r1c3", "pencil r1c3 12"))
  with_server(() => {
    _ = send("b", start_game("a"))
    _ = send("b", earlier)
    _ = reach_check("a", ["534.7...."])
    _ = send("b", meanwhile)

    // Of these, only `show` repeats the check.
    aside = each("help", "oops", "row 1 35..7....", "show")
    _ = send("a", aside)
    expect send("a", "done").starts_with(if aside == "show" { "Move 3:" } else { "The game has" })
  })
}

test "of several copies that are confirmed at once, one is kept and the others are checked again" {
  with_server(() => {
    resume = start_game("owner")
    for i, row in ["531678...", "532678...", "534678..."] {
      _ = send("guest-{i}", resume)
      _ = reach_check("guest-{i}", [row])
    }

    replies = simulate(only: [], () => tasks.map_index(3, i => send("guest-{i}", "done")))
    expect replies.count(reply => reply.starts_with("Moves 1 to 3: copied")) == 1
    expect replies.count(reply => reply.contains("+\r\nChanged: r1c3.\r\nIf")) == 2
    expect send("owner", "moves").count("Move") == 3
  })
}

test "new, quit and resume drop a copy, and a wrong code or start doesn't" {
  with_server(() => {
    resume = start_game("a")
    check = reach_check("a", ["534.7...."])
    for line in [wrong_code, "start", ""] { expect send("a", line).ends_with("copy check> ") }
    expect send("a", "show") == check

    (line, ending) = each(("new", "row 1> "), ("quit", "Goodbye.\r\n"), (resume[..], "play> "))
    expect send("a", line).ends_with(ending)
    _ = send("b", resume)
    expect send("b", "moves").starts_with("You haven't made a move yet.")
  })
}

// ## What fits

test "fits is refused before start, and then answers in any capitals, even with a full disk" {
  with_server(() => {
    for (line, prompt) in [("new", "row 1> "), (samples.easy[..], "check> ")] {
      _ = send("a", line)
      for refused in ["fits", "fits r1c3"] {
        reply = send("a", refused)
        expect reply.contains("the game hasn't started yet") and reply.ends_with(prompt)
      }
    }

    _ = send("a", "start")
    set_disk_fault(:full, optional: true)  // Nothing should be written, so nothing runs into it.
    expect send("a", "FITS R1C4") == "r1c4 can take 2 or 6.\r\nplay> "
  })
}

test "fits leaves a hint where it was, and heeds it once it's told in full, even after a restart" {
  with_server(() => {
    resume = start_game("a", samples.nearly_done)
    _ = send("a", "hint")
    expect send("a", "fits").ends_with("r9c4(5,9)\r\nhint> ")
    expect send("a", "more").starts_with("Try pointing.")
    expect send("a", "fits r4c4") == "r4c4 can take 3, 5 or 9.\r\nhint> "
    expect send("a", "more").ends_with("So you can rule out 9 in r4c4.\r\nplay> ")
    expect send("a", "fits r4c4") == "r4c4 can take 3 or 5.\r\nplay> "

    kill()
    start([])
    _ = send("b", resume)
    expect send("b", "fits r4c4") == "r4c4 can take 3 or 5.\r\nplay> "
    expect send("b", "fits").contains("r4c1(2,3) r4c4(3,5) r4c6(2,9)")
  })
}

// ## A full or failing disk

test "with a full disk, a move is refused and the grid can still be seen" {
  with_server(() => {
    _ = start_game("a")
    set_disk_fault(:full)
    expect send("a", "r1c3 4").contains("nothing has changed")
    expect send("a", "show").contains("r1 | [5] [3]  .  |")
    set_disk_fault(:ok)
    expect send("a", "r1c3 4").starts_with("Move 1")
  })
}

test "with a full disk, a puzzle stays at its check until there's room to start" {
  with_server(() => {
    _ = start_game("a")
    _ = send("b", samples.easy)
    set_disk_fault(:full)
    expect unwrapped(send("b", "start"))
      == "I couldn't save that, so nothing has changed. Please try again in a little while. check> "
    set_disk_fault(:ok)
    expect send("b", "start").starts_with("To come back")
  })
}

test "with a full disk, a copy stays at its check" {
  with_server(() => {
    _ = start_game("a")
    _ = reach_check("a", ["53467...."])
    set_disk_fault(:full)
    reply = send("a", "done")
    expect reply.contains("nothing has changed") and reply.ends_with("copy check> ")
    set_disk_fault(:ok)
    expect send("a", "done").starts_with("Moves 1 to 2: copied")
  })
}

test "a hint isn't told in full until what it rules out has been saved" {
  with_server(() => {
    _ = start_game("a", samples.moderate)
    reach_pointing("a")
    set_disk_fault(:full)
    expect send("a", "more").starts_with("I couldn't save that")
    expect not send("a", "show").contains("Ruled out")
    set_disk_fault(:ok)
    expect send("a", "more").contains("So you can rule out")
  })
}

test "a game's code never reaches the log, even when the disk fails" {
  with_server(() => {
    since = checkpoint()
    resume = start_game("a")
    set_disk_fault(each(:full, :error, :slow(1m)))
    for line in ["r1c3 4", "show", resume, "{resume}b", "quit"] { _ = send("a", line) }

    wait(5m)
    code = resume.trim_prefix("resume ")
    expect since.places_reached(code) == [] and since.places_reached(code.replace("-", "")) == []
  })
}

// ## Whatever fails

// Has "writer" send a line while anything may fail. Another connection then has to find the moves
// `before` or `after` it, and whichever the reply said, if it said.
fn expect_all_or_nothing(resume: Str, line: Str, confirmation: Str, before: [Text], after: [Text]) {
  reply = simulate(() => send("writer", line))

  _ = send("reader", resume)
  listing = send("reader", "moves")
  expect listing == listing_of(before) or listing == listing_of(after)
  if reply.contains(confirmation) { expect listing == listing_of(after) }
  if reply.contains("nothing has changed") { expect listing == listing_of(before) }
}

fn listing_of(moves: [Text]) -> Text {
  if moves.is_empty() { return "You haven't made a move yet.\r\nplay> " }
  List.filled_by(moves.size, at => "Move {at + 1}: {moves[at]}\r\n").join("") + "play> "
}

test "whatever fails, a confirmed move is kept" {
  with_server(() => {
    resume = start_game("writer")
    expect_all_or_nothing(resume, "r1c3 4", "Move", before: [], after: ["4 in r1c3"])
  })
}

test "whatever fails, an undo or a mend is all or nothing, and is kept if it's confirmed" {
  slips: List<Text> = ["1 in r1c3", "2 in r1c4"]
  mended = slips + ["r1c3 emptied", "r1c4 emptied"]
  (line, confirmation, after) =
    each(("undo", "Took back", slips[..1]), ("mend", "left is right", mended[..]))
  with_server(() => {
    resume = start_game("writer")
    for earlier in ["r1c3 1", "r1c4 2", "rescue"] { _ = send("writer", earlier) }
    expect_all_or_nothing(resume, line, confirmation, slips, after)
  })
}

test "whatever fails, a copy or its undo is all or nothing, and is kept if it's confirmed" {
  without: List<Text> = ["3 in r9c1"]
  whole = without + ["1 in r1c3 (copied)", "6 in r1c4 (copied)"]
  (line, before, after) = each(("done", without, whole), ("undo", whole, without))
  with_server(() => {
    resume = start_game("writer")
    _ = send("writer", "r9c1 3")
    _ = reach_check("writer", ["53167...."])
    if line == "undo" { _ = send("writer", "done") }
    expect_all_or_nothing(resume, line, "copied from your paper", before, after)
  })
}

// ## Saves in doubt

const cant_tell = "I can't tell whether that was saved. Please check before you go on.\r\n"

const cant_check: Text = "I can't check the game yet, because a save is in doubt.\r\n"
  + "When I can, look at \"moves\" before you repeat anything.\r\n"

fn cant_check_for(command: Str) -> Text {
  "{cant_check}Please try \"{command}\" again in a little while.\r\n"
}

test "after a doubtful undo, the coach can't check the game until the disk is sound" {
  with_server(on_worn_disk, () => {
    resume = start_game("a")
    for line in ["r1c3 4", "r1c4 6"] { _ = send("a", line) }
    _ = send("b", "")

    set_disk_failing(true)
    expect send("a", "undo") == "{cant_tell}play> "
    for line in ["moves", "show", "fits r1c4", "undo"] {
      expect send("a", line) == "{cant_check}play> "
    }

    expect send("b", resume) == "{cant_check_for("resume")}row 1> "

    is_restarted = each(true, false)
    if is_restarted { kill() }
    set_disk_failing(false)
    if is_restarted { start([]) }

    // A restart finds the undo on the disk. A server that's still running takes it off.
    expect send("c", resume).contains("Welcome back.")
    second = if is_restarted { "" } else { "Move 2: 6 in r1c4\r\n" }
    expect send("c", "moves") == "Move 1: 4 in r1c3\r\n{second}play> "
    expect send("c", "r9c1 3").starts_with("Move")
  })
}

test "while a save is in doubt, a solver can still type in a new puzzle, or leave" {
  with_server(on_worn_disk, () => {
    resume = start_game("a")
    _ = send("a", "r1c3 4")
    set_disk_failing(true)
    expect send("a", "undo") == "{cant_tell}play> "
    for line in ["back", "commands"] { expect send("a", line) == "{cant_check}play> " }

    expect send("a", "new")
      .starts_with("To come back to this game later, type: {resume}\r\nType the printed digits")
    expect send("a", "53..7....") == "row 2> "
    expect send("a", "quit") == "Goodbye.\r\n"
  })
}

// Each list of lines ends with a different kind of save.
const saves: List<List<Text>> = [
  ["r4c1 2"],
  ["pencil r4c1 23"],
  ["pencil r4c1 23", "undo"],
  ["r4c1 9", "rescue", "mend"],
  ["hint", "more", "more"],
  ["copy", samples.nearly_done.replace(".", "9"), "done"],
  ["new", samples.easy, "start"],
]

test "whichever save is in doubt, no connection is told of the game, whatever it was doing" {
  lines = each(saves)
  with_server(on_worn_disk, () => {
    resume = start_game("saver", samples.nearly_done)
    for line in lines[..lines.size - 1] { _ = send("saver", line) }

    for name in ["play", "hint", "copy"] { _ = send(name, resume) }
    _ = send("hint", "hint")
    _ = reach_check("copy", [])
    _ = send("new", samples.easy)

    set_disk_failing(true)
    expect send("saver", lines[lines.size - 1]).starts_with(cant_tell)
    for (name, prompt) in [("play", "play> "), ("hint", "hint> "), ("copy", "copy check> ")] {
      for line in ["show", "moves", "fits", "hint", "more", "rescue", "r9c1 5", "undo", "done"] {
        expect send(name, line) == "{cant_check}{prompt}"
      }

      expect send(name, resume) == "{cant_check_for("resume")}{prompt}"
    }

    expect send("new", "start") == "{cant_check_for("start")}check> "
    expect send("new", wrong_code) == "I have no game with that code.\r\ncheck> "

    set_disk_failing(false)
    expect send("hint", "more").starts_with("Try pointing.")
    expect send("new", "start").starts_with("To come back")
  })
}

// Has three connections each try to save, while two more look at the game. Returns their replies.
fn save_and_look_at_once(resume: Str, make_disk_fail: fn()) -> List<Text> {
  lines = ["r1c4 6", "undo", "r9c1 3", "moves", resume]
  for i in 0..5 { _ = send("guest-{i}", resume) }

  make_disk_fail()
  simulate(only: [], () => tasks.map_index(5, i => send("guest-{i}", lines[i])))
}

test "of lines that are sent at once as the disk fails, none is told that nothing has changed" {
  with_server(on_worn_disk, () => {
    resume = start_game("owner")
    _ = send("owner", "r1c3 4")
    (listed, welcome) = (send("owner", "moves"), send("owner", resume))
    replies = save_and_look_at_once(resume, () => set_disk_failing(true))

    (unsure, unchecked) = ("{cant_tell}play> ", "{cant_check}play> ")
    expect replies[..3].has(unsure)
    expect replies[..3].all(reply => reply == unsure or reply == unchecked)

    // A look may come before any of the saves.
    expect replies[3] == listed or replies[3] == unchecked
    expect replies[4] == welcome or replies[4] == "{cant_check_for("resume")}play> "
  })
}

test "of lines that are sent at once to a full disk, each save is refused and each look works" {
  with_server(() => {
    resume = start_game("owner")
    _ = send("owner", "r1c3 4")
    looks = [send("owner", "moves"), send("owner", resume)]
    replies = save_and_look_at_once(resume, () => set_disk_fault(:full))

    expect replies[..3].all(reply => reply.starts_with("I couldn't save that, so nothing has"))
    expect replies[3..] == looks
  })
}

test "on a full disk, a stream of refused saves isn't taken for a save in doubt" {
  with_server(on_worn_disk, () => {
    resume = start_game("owner")
    for i in 0..4 { _ = send("guest-{i}", resume) }

    DiskHealth.set_wear(:no_writing)
    replies = simulate(only: [], () => tasks.map_index(4, i => {
      lines = (if i < 3 { "r1c3 4\n" } else { "moves\n" }).repeat(5)
      heard = write_bytes_until("guest-{i}", lines, 1m, reply => reply.body.count("play> ") == 5)
      heard.bytes().utf8_lossy()
    }))

    expect replies[..3].all(reply => reply.count("so nothing has changed") == 5)
    expect replies[3] == "You haven't made a move yet.\r\nplay> ".repeat(5)
  })
}

// ## Limits for each address

test "an address that has started its 200 games doesn't stop another from starting one" {
  with_server(in_public, () => {
    lines = "new\n{samples.easy}\nstart\n".repeat(201)
    replies = write_bytes_until("busy", lines, 1m, reply => reply.contains("a great many"))
    expect replies.bytes().utf8_lossy().count("Squares are named") == 200

    Whereabouts.move_away()
    expect start_game("other").starts_with("resume ")
  })
}

test "a public address is slowed after 30 wrong codes, even on a new connection" {
  with_server(in_public, () => {
    resume = start_game("owner")
    replies = guess("guesser", 35)
    expect replies.count("no game") == 30 and replies.count("too many wrong codes") == 5

    // A right guess is refused like a wrong one, but a game that's open carries on.
    expect send("guesser", resume) == send("guesser", wrong_code)
    expect send("again", resume).ends_with("try again in a minute.\r\nrow 1> ")
    expect send("owner", "r1c3 4").starts_with("Move 1")

    wait(1m)
    expect send("again", resume).starts_with("Welcome back.")
  })
}

test "wrong codes from several connections at once share the 30 tries" {
  with_server(in_public, () => {
    for i in 0..3 { _ = send("guesser-{i}", "") }
    replies = simulate(only: [], () => tasks.map_index(3, i => guess("guesser-{i}", 12))).join("")
    expect replies.count("no game") == 30 and replies.count("too many wrong codes") == 6
  })
}

test "a right code neither uses a try nor wins any back" {
  with_server(in_public, () => {
    resume = start_game("a")
    expect guess("a", 29).count("no game") == 29
    for _ in 0..3 { expect send("a", resume).starts_with("Welcome back.") }
    expect guess("a", 3).count("no game") == 1
  })
}

test "a local address isn't slowed" {
  with_server(() => { expect guess("a", 35).count("no game") == 35 })
}
