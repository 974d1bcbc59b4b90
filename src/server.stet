// Receives datagrams and answers them. One task owns the Directory, so requests take effect one at
// a time.
import net
import tasks
import ./directory { Directory }
import ./protocol { Reply, Tag }
import ./silence { Uptime }

const review_interval = 1s

// Where a reply goes.
data Sender { peer: net.Peer, tag: Tag }

type Server {
  socket: read net.Socket,
  directory: Directory,
  started: MonotonicTime,
  next_review: Uptime = 0s,
}

// Returns true once the task is canceled, or false if the socket fails.
pub fn serve(socket: net.Socket, take directory: Directory) -> Bool {
  var server = Server { socket, directory, started: Clock.monotonic() }
  while not tasks.is_canceled() {
    server.review_if_due()
    if not server.receive() { return false }
  }

  true
}

fn Server.uptime(self) -> Uptime { Clock.monotonic() - @started }

fn Server.review_if_due(edit self) {
  now = @uptime()
  if now < @next_review { return }
  @directory.review(now)
  @next_review = now + review_interval
}

// Handles a datagram if one arrives before the next review. Returns false if the socket failed.
fn Server.receive(edit self) -> Bool {
  var datagram = List<u8>()
  received = tasks.limit_waits(
    @next_review - @uptime(),
    () => Udp.receive(@socket, edit datagram, protocol.max_datagram_size),
  )
  match received {
    :ok(_, peer) => @handle(peer, datagram)
    :refused | :timed_out | :canceled => {}
    :closed | :malformed => return false
  }

  true
}

fn Server.handle(edit self, peer: net.Peer, datagram: [u8]) {
  request = protocol.parse(datagram) else return
  sender = Sender { peer, tag: request.tag }
  match request.command {
    :up(heartbeat) => {
      @directory.hear(heartbeat, @uptime()) catch refusal {
        return send(@socket, sender, :refused(refusal))
      }

      send(@socket, sender, :ok)
    }
    :drain(drain) => {
      @directory.drain(drain)
      send(@socket, sender, :ok)
    }
    :find(service, caller) => send(@socket, sender, :found(@directory.find(service, caller)))
    :malformed => send(@socket, sender, :malformed)
  }
}

// A reply that can't be sent is like one that the network lost, and its sender will ask again.
fn send(socket: net.Socket, to: Sender, reply: Reply) {
  _ = Udp.reply(socket, to.peer, protocol.format(to.tag, reply))
}
