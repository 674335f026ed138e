// What a solver does at a terminal, for the scenes in main.tests.
import server/scenarios { write_bytes }
import ./samples
import ./wording

// Sends a line on the named connection, which stays open, and returns the reply.
pub fn send(connection: Str, line: Str) -> Text {
  write_bytes(connection, "{line}\n", 10s).bytes().utf8_lossy()
}

// Undoes the wrapping of long lines.
pub fn unwrapped(reply: Str) -> Text { reply.replace("\r\n", " ") }

// Starts a game, and returns the line that resumes it.
pub fn start_game(connection: Str, printed: Str = samples.easy) -> Text {
  _ = send(connection, printed)
  (_, rest) = send(connection, "start").cut_text("type: ")
  (rest else panic("the game didn't start")).lines()[0]
}

// Follows the hints for the moderate puzzle, and stops at the second level of the first that rules
// something out.
pub fn reach_pointing(connection: Str) {
  loop {
    expect send(connection, "hint").starts_with("Look at")
    if send(connection, "more").starts_with("Try pointing.") { return }
    reasoning = send(connection, "more").trim_suffix("play> ")
    move = wording.advised_move(reasoning) else panic("the hint gave no digit")
    expect send(connection, move).starts_with("Move")
  }
}

// Types a copy whose first rows are given, with `same` for the rest, and returns the check.
pub fn reach_check(connection: Str, rows: [Str]) -> Text {
  var reply = send(connection, "copy")
  for at in 0..9 {
    expect reply.ends_with("copy {at + 1}> ")
    reply = send(connection, rows.get(at) else "same")
  }

  expect reply.ends_with("\r\ncopy check> ")
  reply
}

pub const wrong_code = "resume bbbb-bbbb-bbbb"

// Sends them all at once, so that no try is earned back between them.
pub fn guess(connection: Str, count: Int) -> Text {
  send(connection, List.filled(count, wrong_code).join("\n"))
}
