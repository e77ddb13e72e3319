// thinner --listen HOST:PORT --data DIR --plant FILE
//
// Keeps a plant's readings and events until its records system confirms them. README.md describes
// the protocol.
import cli
import net
import settings
import system
import tasks
import server/listener
import server/mailbox
import ./keeper
import ./plant { Plant }
import ./seats { Seating, Seats }
import ./talk
import ./tokens { Tokens }

data Options is cli.Cli {
  listen: net.Address,  // where producers and the records system connect
  data: cli.File,       // the folder that holds the backlog
  plant: cli.File,      // the JSON file that describes the plant
}

fn serve(address: net.Address, tokens: Tokens) {
  with Seats = Seating(talk.options.effective_max_connections()) {
    has_listened = listener.serve(
      address.host,
      address.port,
      talk.options,
      port => Console.line("listening on {address.line_with_port(port)}"),
      connection => talk.handle_connection(edit connection, tokens),
      talk.send_goodbye,
    )
    if not has_listened { tasks.quit(1) }
  }
}

// The exit code is 2 for a bad setting, 3 if the data is in use, 4 if it's damaged, and 1 for any
// other failure.
fn main() {
  system.private_file_modes()  // so that this machine's other users can't read what it saves
  options = cli.read<Options>("thinner")
  description = settings.json_file<Plant>(options.plant.path())
  tokens = Tokens.from_env()
  folder = options.data.path()

  with keeper.Calls = mailbox.new() {
    _ = tasks.all(
      () => keeper.run(folder, description),
      () => {
        keeper.wait_until_open()
        serve(options.listen, tokens)
        keeper.stop()
      },
    )
  }
}
