// These tests run the real main on a simulated network, disk and clock.
import server/scenarios { checkpoint, power_loss, send_sigterm, start, write_bytes }
import ./samples

with scenarios

fn with_server(scenario: fn()) {
  scenarios.run(main, settings: ["--listen", "127.0.0.1:8090"], scenario)
}

// Sends a line on the named connection, which stays open, and returns the reply.
fn send(connection: Str, line: Str) -> Text {
  write_bytes(connection, "{line}\n", 10s).bytes().utf8_lossy()
}

// Starts the easy puzzle, and returns the line that resumes it.
fn start_game(connection: Str) -> Text {
  _ = send(connection, samples.easy)
  (_, rest) = send(connection, "start").cut_text("type: ")
  (rest else panic("the game didn't start")).lines()[0]
}

test "the coach greets, prompts and says goodbye" {
  with_server(() => {
    greeting = write_bytes("a", "", 1s).bytes()
    expect greeting.starts_with("Good morning!") and greeting.ends_with("\r\nrow 1> ")
    expect send("a", "53..7....\r") == "row 2> "
    expect send("a", "oops").ends_with("row 2> ")
    expect send("a", "NEW").ends_with("row 1> ")
    goodbye = write_bytes("a", "quit\n", 5s)
    expect goodbye.bytes() == "Goodbye.\r\n" and goodbye.is_closed()
  })
}

test "a puzzle is found by its code after a power failure" {
  with_server(() => {
    resume = start_game("before")
    power_loss()
    start([])
    expect send("after", resume).contains("r1 | [5] [3]  .  |  .  [7]  .  |  .   .   .  |")
    expect send("after", "resume bbbb-bbbb-bbbb").contains("no game")
  })
}

test "a puzzle without exactly one solution is refused" {
  with_server(() => {
    expect send("a", ".".repeat(81)).contains("more than one solution")
    expect send("a", "start").ends_with("exactly one solution.\r\ncheck> ")
  })
}

test "a shutdown doesn't wait for an idle solver" {
  with_server(() => {
    _ = send("a", samples.easy)
    since = checkpoint()
    send_sigterm()
    expect since.exit_codes() == [0]
    elapsed_ms = checkpoint().at - since.at
    expect elapsed_ms < 1000
  })
}
