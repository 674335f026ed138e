// Tries the built server on real sockets, with its largest inputs and many solvers at once. It runs
// in an empty folder, with the program's path in PROGRAM and a free port in PORT.
import exec
import net
import settings
import tasks

const easy = "53..7....6..195....98....6.8...6...34..8.3..17...2...6.6....28....419..5....8..79"
const slowest = "...3............1.6........4........7...63......4..1...........3..1.........7...."

// Reads up to the next prompt, or until the server hangs up.
fn receive(client: net.Conn) -> Text {
  var reply = ""
  while not reply.ends_with("> ") { reply.add((client.next() else break).utf8_lossy()) }
  reply
}

fn ask(client: net.Conn, line: Str, expected: Str) {
  client.add("{line}\r\n".bytes)
  reply = receive(client)
  if not reply.contains(expected) { panic("expected {expected}, but got {reply}") }
}

fn start_game(port: net.Port, expected: Str = "resume") -> net.Conn {
  client = net.connect("127.0.0.1", port)
  _ = receive(client)
  ask(client, easy, "exactly one solution")
  ask(client, "start", expected)
  client
}

fn try_largest_inputs(port: net.Port) {
  client = start_game(port)
  for _ in 0..2_000 { ask(client, "pencil r1c3 12356789", "Move") }

  ask(client, "r1c3 4", "as many moves as I can keep")
  ask(client, "moves", "Move 2000:")
  ask(client, "fits r1c3", "r1c3 can take 1, 2 or 4.")
  ask(client, "fits", "r9c7(1,3,4,6)\r\nI have no list")
  ask(client, "hint", "Look at the top-middle box.")
  ask(client, "rescue", "You first went wrong at move 1, in r1c3.")
  ask(client, "mend", "Everything that's left is right.")
  ask(client, "new", "row 1> ")
  ask(client, ".".repeat(1_024), "that had 1024")
  ask(client, slowest, "more than one solution")
  ask(client, ".".repeat(1_025), "That line is too long")
}

// Fills a game with as many copies as it can hold, the last of them as large as it can be.
fn try_most_copies(port: net.Port) {
  client = start_game(port)
  for at in 0..1_949 {
    ask(client, "copy", "copy 1> ")
    ask(client, "53{at % 2 + 1}{easy[3..]}", "copy check> ")
    ask(client, "done", "Move {at + 1}: copied")
  }

  ask(client, "copy", "copy 1> ")
  ask(client, easy.replace(".", "9"), "Careful: r9c7 repeats")
  ask(client, "done", "Moves 1950 to 2000: copied from your paper. The grid is full")
  ask(client, "moves", "Move 2000: 9 in r9c7 (copied)")
  ask(client, "rescue", "You first went wrong in the copy at move 1, in r1c3.")
  ask(client, "undo", "Took back moves 1950 to 2000")
}

fn try_many_solvers(port: net.Port, count: Int) {
  _ = tasks.map_index(count, _ => {
    client = start_game(port)
    ask(client, "hint", "Look at the top-middle box.")
    ask(client, "more", "Try cross-hatching.")
    ask(client, "more", "So r1c6 is 8.")
    ask(client, "r1c6 8", "Move 1: 8 in r1c6.")
  })
}

fn main() {
  program = Env.get("PROGRAM") else panic("PROGRAM isn't set")
  port = settings.port("PORT") else panic("PORT isn't set")
  command = exec.any_program(program, ["--listen", "127.0.0.1:{port}"])
  :started(server) = exec.start(command, exec.Start { output: :pipe, error: :inherit })
    else panic("the server didn't start")
  if Exec.stream(server, :output)?.next() is none { panic("the server didn't start") }

  try_largest_inputs(port)
  try_most_copies(port)
  try_many_solvers(port, 198)
  _ = start_game(port, expected: "a great many new games")

  if exec.stop(server, :term, 10s) is not :exited(0) { panic("the server didn't stop cleanly") }
}
