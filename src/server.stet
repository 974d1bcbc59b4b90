// Receives datagrams and answers them. One task owns the Directory, so requests take effect one at
// a time.
import net
import ./directory { Directory }
import ./protocol { Reply, Tag }

// Where a reply goes.
data Sender { peer: net.Peer, tag: Tag }

// Returns once the task is canceled or the socket fails.
pub fn serve(socket: net.Socket, edit directory: Directory) {
  var datagram = List<u8>()
  loop {
    datagram.clear()
    match Udp.receive(socket, edit datagram, protocol.max_datagram_size) {
      :ok(_, peer) => handle(socket, edit directory, peer, datagram)
      :refused | :timed_out => {}
      :closed | :canceled | :malformed => return
    }
  }
}

fn handle(socket: net.Socket, edit directory: Directory, peer: net.Peer, datagram: [u8]) {
  request = protocol.parse(datagram) else return
  sender = Sender { peer, tag: request.tag }
  match request.command {
    :up(heartbeat) => {
      directory.hear(heartbeat) catch refusal { return send(socket, sender, :refused(refusal)) }
      send(socket, sender, :ok)
    }
    :drain(drain) => {
      directory.drain(drain)
      send(socket, sender, :ok)
    }
    :find(service, caller) => send(socket, sender, :found(directory.find(service, caller)))
    :malformed => send(socket, sender, :malformed)
  }
}

// A reply that can't be sent is like one that the network lost, and its sender will ask again.
fn send(socket: net.Socket, to: Sender, reply: Reply) {
  _ = Udp.reply(socket, to.peer, protocol.format(to.tag, reply))
}
