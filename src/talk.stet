// Handles one connection: it reads each line, saves what that changes, and then sends the reply.
import cores
import net
import server/auth_throttle
import server/listener
import server/rate
import ./coach { Mode }
import ./codes
import ./commands
import ./display
import ./game { Game }
import ./saving
import ./setup { Setup }
import ./state { database }

const max_line_size = 1_024

// This is for each address, so that one caller can't quickly fill the store.
const new_games = rate.Rate { name: "new games", n: 200, per: 24h }

pub const options: listener.Options = listener.Options {
  idle_timeout: 6h,  // The solver is working on paper, and may be silent all morning.
  request_read_timeout: 10m,
  shutdown_timeout: 4s,
  files_per_connection: 0,
}

// A game itself is in the store, and a connection holds only its code and its place in the
// dialogue.
type Stage = setting_up(Setup) | playing(code: Text, mode: Mode)

fn Stage.prompt(self) -> Text {
  match self {
    :setting_up(rows) => rows.prompt()
    :playing(_, mode) => mode.prompt()
  }
}

pub fn handle_connection(edit connection: listener.Connection) {
  var stage = Stage.setting_up(Setup())
  var reply = "Good morning! I'm your sudoku coach.\n{setup.instructions}"
  loop {
    connection.send("{display.for_terminal(reply)}{stage.prompt()}> ")
    connection.mark_idle()  // A shutdown doesn't wait for a connection that is between requests.

    // A person mistypes, so a bad line doesn't close the connection. The listener turns away
    // browsers, and no line can reach a game without its code.
    line = connection.read_line(max_line_size).utf8_lossy().lower_ascii()
    words = line.words().list()
    if words is ["quit"] {
      return connection.send(display.for_terminal(farewell(stage)))
    }

    reply = respond(connection, edit stage, words)
  }
}

fn respond(connection: listener.Connection, edit stage: Stage, words: [Str]) -> Text {
  match words {
    [] => ""
    ["new"] => {
      reply = "{way_back(stage)}{setup.instructions}"
      stage = :setting_up(Setup())
      reply
    }
    ["resume", ..] => resume(connection, edit stage, codes.from_typed(words[1..]))
    ["start"] => start(connection, edit stage)
    else => match edit stage {
      :setting_up(rows) => set_up(edit rows, words)
      :playing(code, mode) => play(code, edit mode, words)
    }
  }
}

// Checking a puzzle is a search, so it runs where it can't hold up other solvers.
fn set_up(edit rows: Setup, words: [Str]) -> Text {
  outcome = cores.compute(() => {
    var draft = copy rows
    answer = draft.respond(words)
    (draft, answer)
  })

  (changed, reply) = outcome else return "I was interrupted. Please type that again."
  rows = changed
  reply
}

fn start(connection: listener.Connection, edit stage: Stage) -> Text {
  :setting_up(rows) = stage else return "This game has already started."
  puzzle = rows.checked else return "First I need nine rows that have exactly one solution."
  if not rate.spend(new_games, "{connection.source()}", 1) {
    return "That's a great many new games for one day. Please try again later."
  }

  code = codes.random()
  saving.add_game(code, Game(puzzle)) catch trouble { return trouble.describe(retry: "start") }
  stage = :playing(code, :play)
  "{way_back(stage)}{commands.summary}"
}

fn resume(connection: listener.Connection, edit stage: Stage, code: Str) -> Text {
  caller = auth_throttle.from_conn(connection.socket)
  match auth_throttle.attempt(caller, () => database.state().find_code(code)) {
    :valid(_) => {
      // The game that was just found may have a save in doubt.
      page = saving.with_game(code, game => game.page()) catch trouble {
        return trouble.describe(retry: "resume")
      }

      stage = :playing(code, :play)
      "Welcome back.\n{display.written_grid(page)}"
    }
    :invalid => "I have no game with that code."
    :try_later => "That's too many wrong codes. Please try again in a minute."
  }
}

// Each line is one change to the store, so two connections can share a game. The mode only moves on
// once that change has gone through.
fn play(code: Str, edit mode: Mode, words: [Str]) -> Text {
  (reply, next_mode) = saving.with_game(code, game => {
    var next = copy mode
    answer = coach.respond(edit game, edit next, words)
    (answer, next)
  }) catch trouble {
    return trouble.describe()
  }

  mode = next_mode
  reply
}

fn way_back(stage: Stage) -> Text {
  :playing(code, _) = stage else return ""
  "To come back to this game later, type: resume {codes.with_hyphens(code)}\n"
}

fn farewell(stage: Stage) -> Text { "{way_back(stage)}Goodbye." }

pub fn send_goodbye(socket: net.Conn, reason: listener.EndReason) {
  message = match reason {
    :full => "The coach is busy. Please try again in a little while."
    :draining => "The coach is closing for now. A game that you've started is saved."
    :idle => "It's been quiet, so I'm hanging up. A game that you've started is saved."
    :too_long => "That line is too long, so I'm hanging up. A game that you've started is saved."
    :stopped(_) | :closed | :aborted => return
  }

  _ = Net.write(socket, "\r\n{message}\r\n")
}
