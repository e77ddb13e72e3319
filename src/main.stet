// thinner --listen HOST:PORT --data DIR --plant FILE
//
// Keeps a plant's readings and events until its records system confirms them. README.md describes
// the protocol.
import cli
import net
import settings
import system
import tasks
import server/listener
import server/rules
import server/saved_state
import ./plant { Plant }
import ./seats { Seating, Seats }
import ./state { database }
import ./talk
import ./tokens { Tokens }

data Options is cli.Cli {
  listen: net.Address,  // where producers and the records system connect
  data: cli.File,       // the folder that holds the backlog
  plant: cli.File,      // the JSON file that describes the plant
}

// A store that's opened on a full disk may refuse every change, even an empty one. So this makes
// none unless the file has changed, and the server can still start and hand out its open batch.
fn configure(description: Plant) {
  if database.state().is_configured_as(description) { return }
  database.change(rules.no_caller(), (state, tx) => {
    tx.allow_when_full()
    state.configure(description)
  })
}

fn serve(address: net.Address, tokens: Tokens, folder: Path) {
  with Seats = Seating(talk.options.effective_max_connections()) {
    has_listened = listener.serve(
      address.host,
      address.port,
      talk.options,
      port => Console.line("listening on {address.line_with_port(port)}"),
      connection => talk.handle_connection(edit connection, tokens, folder),
      talk.send_goodbye,
    )
    if not has_listened { tasks.quit(1) }
  }
}

// The exit code is 2 for a bad setting, 3 if the data is in use, 4 if it's damaged, and 1 for any
// other failure.
fn main() {
  system.private_file_modes()  // so that this machine's other users can't read what it saves
  options = cli.read<Options>("thinner")
  description = settings.json_file<Plant>(options.plant.path())
  tokens = Tokens.from_env()
  folder = options.data.path()

  with saved_state.Store = database.open_in(folder) {
    configure(description)
    database.upkeep().run(() => serve(options.listen, tokens, folder))
  }
}
