// directory --listen HOST:PORT [--data DIR] [--allow NETWORKS] [--operators NETWORKS]
//
// A UDP directory of service instances. README.md describes its protocol.
import addr
import cli
import net
import serving
import system
import server/saved_state
import ./saved { database }
import ./senders { Access }
import ./server

data Options is cli.Cli {
  listen: net.Address,  // the UDP address to listen on
  data: cli.File?,  // the folder where the list is saved (data by default)
  allow: Text = senders.default_networks,  // the networks to answer, separated by commas
  operators: Text = senders.default_operators,  // those of them that may see and steer
}

// The exit code is 2 for a bad option, 3 if the data is in use, 4 if it's damaged, and 1 for any
// other failure.
fn main() {
  system.private_file_modes()
  options = cli.read<Options>("directory", reject_repeats: true)
  access = Access {
    allowed: parse_networks("--allow", options.allow),
    operators: parse_networks("--operators", options.operators),
  }

  _serving = serving.begin()
  data: Path = options.data?.path() else "data"
  with saved_state.Store = database.open_in(data) {
    database.upkeep().run(() => server.serve(options.listen, access))
  }
}

fn parse_networks(option: LogLine, text: Str) -> List<addr.Net> {
  networks = addr.parse_nets(text) catch e {
    fail cli.invalid(
      "directory",
      "{option} has {e.entry}, which isn't a network such as 10.0.0.0/8",
    )
  }

  if networks.is_empty() { fail cli.invalid("directory", "{option} has no networks") }
  networks
}
