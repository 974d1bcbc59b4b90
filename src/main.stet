// directory --listen HOST:PORT
//
// A UDP directory of service instances. README.md describes its protocol.
import cli
import net
import serving
import tasks
import server/config
import ./directory { Directory }
import ./server

data Options is cli.Cli {
  listen: net.Address,  // the UDP address to listen on
}

// The exit code is 2 for a bad option, and 1 for any other failure.
fn main() {
  options = cli.read<Options>("directory")
  _serving = serving.begin()
  socket = net.listen_udp(options.listen.host, options.listen.port)
  port = LocalPort.of_socket(socket) else panic("an open UDP socket has a port")
  Console.line("listening on {options.listen.line_with_port(port)}")
  was_told_to_stop = tasks.cancel_when(
    () => server.serve(socket, Directory.new()),
    () => { _ = Signal.wait_for_term() },
  )
  if not was_told_to_stop { fail config.exit_error(1, "the socket failed") }
}
