// coach --listen HOST:PORT [--data DIR]
//
// A coach for a paper sudoku, which talks in lines of text over TCP. README.md shows the dialogue.
import cli
import net
import system
import tasks
import server/listener
import server/saved_state
import ./coach
import ./game
import ./grid
import ./hints
import ./saving
import ./state { database }
import ./talk
import ./techniques
import ./turns

// **One solution.** No game is ever begun with any other puzzle.
claim before game.Game.new(puzzle) { grid.has_only(puzzle.printed, puzzle.answers()) }

// Nothing works out a hint or tells its digit, but the dialogue that's proved to go by levels.
claim never uses techniques.gentlest_step except [coach.name_area, coach.continue_hint]
claim never uses hints.reasoning except [coach.run]

// Nothing changes the store without finding out what its failure means.
claim never uses saved_state.Database.change except [saving.change]

data Options is cli.Cli {
  listen: net.Address,  // where solvers connect
  data: cli.File?,      // the folder that holds the games (data by default)
}

fn serve(address: net.Address) {
  has_listened = listener.serve(
    address.host,
    address.port,
    talk.options,
    port => Console.line("listening on {address.line_with_port(port)}"),
    connection => talk.handle_connection(edit connection),
    talk.send_goodbye,
  )
  if not has_listened { tasks.quit(1) }
}

fn main() {
  system.private_file_modes()  // so that this machine's other users can't read what it saves
  options = cli.read<Options>("coach")
  data: Path = options.data?.path() else "data"
  with saved_state.Store = database.open_in(data), turns.Turns = turns.new() {
    database.upkeep().run(() => serve(options.listen))
  }
}
