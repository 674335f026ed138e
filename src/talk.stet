// Handles one connection: it reads each line, saves what that changes, and then sends the reply.
import cores
import net
import server/listener
import server/rules
import ./codes
import ./display
import ./game { Game }
import ./grid
import ./puzzle
import ./state { database }

const max_line_size = 1_024

pub const options: listener.Options = listener.Options {
  idle_timeout: 6h,  // The solver is working on paper, and may be silent all morning.
  request_read_timeout: 10m,
  shutdown_timeout: 4s,
  files_per_connection: 0,
}

pub fn handle_connection(edit connection: listener.Connection) {
  loop {
    connection.mark_idle()  // A shutdown doesn't wait for a connection that is between requests.
    line = connection.read_line(max_line_size).utf8_lossy()
    reply = respond(line) catch failure {
      Log.line("can't save a game: {failure}")
      "I had trouble saving that."
    }

    connection.send("{reply}\n")
  }
}

fn respond(line: Str) -> Text {
  words = line.words().list()
  if words is ["resume", ..] {
    game = database.state().game(codes.from_typed(words[1..]))
      else return "I have no game with that code."
    return display.printed_grid(game.puzzle.printed)
  }

  printed = grid.parse(line) else return "Type the 81 squares, or resume and a code."
  outcome = cores.compute(() => puzzle.check_printed(printed)) catch flaw { return flaw.describe() }
  checked = outcome else return "I was interrupted while checking that."
  code = codes.random()
  database.change(rules.no_caller(), (state, _) => state.add_game(code, Game(checked)))
  "resume {codes.with_hyphens(code)}"
}

pub fn send_goodbye(socket: net.Conn, reason: listener.EndReason) {
  message = match reason {
    :full => "The coach is busy. Please try again in a little while."
    :draining => "The coach is closing for now. A game that you've started is saved."
    :idle => "It's been quiet, so I'm hanging up. A game that you've started is saved."
    :too_long => "That line is too long, so I'm hanging up. A game that you've started is saved."
    :stopped(_) | :closed | :aborted => return
  }

  _ = Net.write(socket, "\r\n{message}\r\n")
}
