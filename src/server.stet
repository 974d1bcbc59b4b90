// Receives datagrams and answers them. One task owns the Directory, so requests take effect one at
// a time. A second task saves drains, so that a slow disk never holds up a lookup.
import net
import queue
import tasks
import ./directory { Directory }
import ./instance { Drain }
import ./protocol { Reply, Tag }
import ./saved
import ./silence { Uptime }

const review_interval = 1s
const max_unsaved = 10_000

// Where a reply goes.
data Sender { peer: net.Peer, tag: Tag }

// A drain that has taken effect, but isn't confirmed until it's on disk.
data Unsaved { drain: Drain, sender: Sender }

shared port SaveQueue = queue.Queue<Unsaved> { handle }

fn save_queue(take request: queue.Request<Unsaved>) -> queue.Response<Unsaved> {
  SaveQueue.handle(request)
}

type Server {
  socket: read net.Socket,
  directory: Directory,
  started: MonotonicTime,
  next_review: Uptime = 0s,
}

// Returns true once the process is told to stop, or false if the socket fails. Either way, it first
// saves the drains that it has received.
pub fn serve(socket: net.Socket) -> Bool {
  with SaveQueue = queue.Queue<Unsaved>.new(max_unsaved) {
    (was_told_to_stop, _) = tasks.all(
      () => {
        was_canceled =
          tasks.cancel_when(() => answer_requests(socket), () => { _ = Signal.wait_for_term() })
        queue.close(save_queue)
        was_canceled
      },
      () => save_drains(socket),
    )
    was_told_to_stop
  }
}

fn save_drains(socket: net.Socket) {
  while queue.pop_many(save_queue, max_unsaved) is :ok(batch) {
    var reply = Reply.ok
    saved.save(batch.map(unsaved => unsaved.drain)) catch e {
      Log.line("couldn't save {batch.size} drains: {e}")
      reply = :unsaved
    }

    for unsaved in batch { send(socket, unsaved.sender, reply) }
  }
}

// Returns true once the task is canceled, or false if the socket fails.
fn answer_requests(socket: net.Socket) -> Bool {
  var server = Server { socket, directory: saved.load(), started: Clock.monotonic() }
  while not tasks.is_canceled() {
    server.review_if_due()
    if not server.receive() { return false }
  }

  true
}

fn Server.uptime(self) -> Uptime { Clock.monotonic() - @started }

fn Server.review_if_due(edit self) {
  now = @uptime()
  if now < @next_review { return }
  @directory.review(now)
  @next_review = now + review_interval
}

// Handles a datagram if one arrives before the next review. Returns false if the socket failed.
fn Server.receive(edit self) -> Bool {
  var datagram = List<u8>()
  received = tasks.limit_waits(
    @next_review - @uptime(),
    () => Udp.receive(@socket, edit datagram, protocol.max_datagram_size),
  )
  match received {
    :ok(_, peer) => @handle(peer, datagram)
    :refused | :timed_out | :canceled => {}
    :closed | :malformed => return false
  }

  true
}

fn Server.handle(edit self, peer: net.Peer, datagram: [u8]) {
  request = protocol.parse(datagram) else return
  sender = Sender { peer, tag: request.tag }
  match request.command {
    :up(heartbeat) => {
      @directory.hear(heartbeat, @uptime()) catch refusal {
        return send(@socket, sender, :refused(refusal))
      }

      send(@socket, sender, :ok)
    }
    :drain(drain) => {
      unsaved = Unsaved { drain: @directory.drain(drain), sender }
      if not queue.try_put(save_queue, unsaved) { send(@socket, sender, :unsaved) }
    }
    :find(service, caller) => send(@socket, sender, :found(@directory.find(service, caller)))
    :malformed => send(@socket, sender, :malformed)
  }
}

// A reply that can't be sent is like one that the network lost, and its sender will ask again.
fn send(socket: net.Socket, to: Sender, reply: Reply) {
  _ = Udp.reply(socket, to.peer, protocol.format(to.tag, reply))
}
