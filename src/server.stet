// Receives datagrams and answers them. One task owns the Directory, so requests take effect one at
// a time. A slow disk can block the store's whole core, so the socket has a core of its own.
//
// A lookup in a large service costs far more than a heartbeat. So lookups wait in a line of their
// own, and an overload drops them. If it filled the socket's buffer instead, drains would be lost,
// and live instances would seem silent.
import addr
import cores
import net
import queue
import tasks
import server/config
import ./directory { Directory, Now }
import ./instance { Name }
import ./protocol { Command, Reply, Tag }
import ./saved { Update }
import ./senders
import ./silence { Uptime }
import ./subset { Caller }

const review_interval = 1s
const sweep_interval = 1m

// Under load, reading and answering lookups take turns of about the same length.
const datagrams_per_turn = 256
const lookup_turn = 1ms
const max_waiting_lookups = 1000

// These keep each change to the store small.
const max_unsaved = 10_000
const max_forgotten_per_sweep = 10_000

// Where a reply goes.
data Sender { peer: net.Peer, tag: Tag }

data Lookup { service: Name, caller: Caller, sender: Sender }

// An update that has taken effect, and whoever is waiting to hear that it's on disk.
data Unsaved { update: Update, sender: Sender? }

// What to tell those who were waiting for one save.
data Outcome { senders: List<Sender>, reply: Reply }

// Drains go to the store's core by the first queue, and their outcomes come back by the second.
locked port SaveQueue = queue.Queue<Unsaved> { handle }
locked port OutcomeQueue = queue.Queue<Outcome> { handle }

fn save_queue(take request: queue.Request<Unsaved>) -> queue.Response<Unsaved> {
  SaveQueue.handle(request)
}

fn outcome_queue(take request: queue.Request<Outcome>) -> queue.Response<Outcome> {
  OutcomeQueue.handle(request)
}

type Server {
  socket: read net.Socket,
  allowed: [addr.Net],
  directory: Directory,
  started: MonotonicTime,
  lookups: Deque<Lookup> = Deque(),
  next_review: Uptime = 0s,
  next_sweep: Uptime = 0s,
}

// Returns once the process is told to stop, or fails if the socket does. Either way, it first saves
// the drains that it has received.
pub fn serve(address: net.Address, allowed: [addr.Net]) {
  with SaveQueue = queue.Queue<Unsaved>.new(max_unsaved),
      OutcomeQueue = queue.Queue<Outcome>.new(1) {
    // The store is kept up on core 0, which is main's.
    cores.each(2, core => if core == 0 { save_drains() } else { run_socket(address, allowed) })
  }
}

fn save_drains() {
  // A drain is only confirmed if the latest save succeeded, and that save had its whole batch.
  claim before report(_, reply) { reply is :unsaved or last saved.save returned _ }
  claim before report(reported, _) {
    last queue.pop_many<Unsaved>(_, _) returned :ok(batch) and reported == batch
  }

  claim before saved.save(updates) {
    last queue.pop_many<Unsaved>(_, _) returned :ok(batch)
      and updates == batch.map(unsaved => unsaved.update)
  }

  while queue.pop_many(save_queue, max_unsaved) is :ok(batch) {
    var reply = Reply.ok
    saved.save(batch.map(unsaved => unsaved.update)) catch e {
      Log.line("couldn't save drains: {e}")
      reply = :unsaved
    }

    report(batch, reply)
  }

  queue.close(outcome_queue)
}

fn report(batch: [Unsaved], reply: Reply) {
  claim before queue.put<Outcome>(_, outcome) { outcome.reply == reply }

  senders = batch.filter_map(unsaved => unsaved.sender)
  _ = queue.put(outcome_queue, Outcome { senders, reply })
}

fn run_socket(address: net.Address, allowed: [addr.Net]) {
  claim never uses files

  socket = net.listen_udp(address.host, address.port)
  port = LocalPort.of_socket(socket) else panic("an open UDP socket has a port")
  Console.line("listening on {address.line_with_port(port)}")

  (was_told_to_stop, _) = tasks.all(
    () => {
      was_canceled = tasks.cancel_when(
        () => answer_requests(socket, allowed),
        () => { _ = Signal.wait_for_term() },
      )
      queue.close(save_queue)
      was_canceled
    },
    () => send_outcomes(socket),
  )
  if not was_told_to_stop { fail config.exit_error(1, "the socket failed") }
}

fn send_outcomes(socket: net.Socket) {
  claim before send(_, _, reply) {
    last queue.pop<Outcome>(_) returned :ok(outcome) and reply == outcome.reply
  }

  while queue.pop(outcome_queue) is :ok(outcome) {
    for sender in outcome.senders { send(socket, sender, outcome.reply) }
  }
}

// Returns true once the task is canceled, or false if the socket fails.
fn answer_requests(socket: net.Socket, allowed: [addr.Net]) -> Bool {
  var server = Server { socket, allowed, directory: saved.load(), started: Clock.monotonic() }
  while not tasks.is_canceled() {
    _ = server.catch_up()
    server.sweep_if_due()
    if not server.receive() { return false }
    server.answer_lookups()
  }

  true
}

fn Server.uptime(self) -> Uptime { Clock.monotonic() - @started }

// Returns the time, after any review that's due by then. The process can be paused at any point,
// and the socket then keeps only some instances' heartbeats. If those were heard before the review,
// it would miss the mass silence, and drop all the others.
fn Server.catch_up(edit self) -> Now {
  claim if result.uptime >= old @next_review {
    Directory.review(now: result.uptime) called and @next_review == result.uptime + 1s
  } else {
    @next_review == old @next_review
  }

  now = Now { uptime: @uptime(), date: Clock.now() }
  if now.uptime >= @next_review {
    @directory.review(now.uptime)
    @next_review = now.uptime + review_interval
  }

  now
}

fn Server.sweep_if_due(edit self) {
  now = @uptime()
  if now < @next_sweep { return }
  slots = @directory.forget_drains(now, max_forgotten_per_sweep)
  @next_sweep = now + sweep_interval

  // If this isn't saved, the rows stay on disk, and are forgotten again after the next restart.
  if not slots.is_empty() {
    _ = queue.try_put(save_queue, Unsaved { update: :forget(slots), sender: none })
  }
}

// Handles the datagrams that have arrived, after waiting for one if there's nothing else to do.
// Returns false if the socket failed.
fn Server.receive(edit self) -> Bool {
  var datagram = List<u8>()
  if @lookups.is_empty() {
    received = tasks.limit_waits(
      @next_review - @uptime(),
      () => Udp.receive(@socket, edit datagram, protocol.max_datagram_size),
    )
    match received {
      :ok(_, peer) => @handle(peer, datagram)
      :refused | :timed_out | :canceled => return true
      :closed | :malformed => return false
    }
  }

  for _ in 0..datagrams_per_turn {
    datagram.clear()
    match Udp.receive_now(@socket, edit datagram, protocol.max_datagram_size) {
      :ok(_, peer) => @handle(peer, datagram)
      :empty | :refused => break
      :closed => return false
    }
  }

  true
}

// An answer is sent as soon as it's worked out, so it never misses a drain that was received.
fn Server.answer_lookups(edit self) {
  turn_end = @catch_up().uptime + lookup_turn
  while @lookups.pop_front() is some(Lookup { service, caller, sender }) {
    send(@socket, sender, :found(@directory.find(service, caller)))
    if @uptime() >= turn_end { return }
  }
}

fn Server.handle(edit self, peer: net.Peer, datagram: [u8]) {
  if not senders.is_allowed(peer.endpoint()?.address else return, @allowed) { return }
  request = protocol.parse(datagram) else return
  sender = Sender { peer, tag: request.tag }
  reply = @run(request.command, sender) catch refusal { :refused(refusal) }
  send(@socket, sender, reply else return)
}

// Returns none if there's no reply yet.
fn Server.run(edit self, command: Command, sender: Sender) -> Reply? {
  // Only `save_drains` confirms a drain.
  claim if succeeds and command is :drain(_) { result is none or result == :unsaved }

  // The directory is given the time up to which it has been reviewed.
  claim before Directory.hear(_, _, now) { last Server.catch_up returned now }
  claim before Directory.drain(_, _, now) { last Server.catch_up returned now }

  match command {
    :up(heartbeat) => {
      now = @catch_up()
      @directory.hear(heartbeat, now)
      :ok
    }
    :drain(drain) => {
      now = @catch_up()
      update = Update.remember(@directory.drain(drain, now))
      if queue.try_put(save_queue, Unsaved { update, sender }) { none } else { :unsaved }
    }
    :find(service, caller) => {
      if @lookups.size < max_waiting_lookups {
        @lookups.push_back(Lookup { service, caller, sender })
      }

      none
    }
    :malformed => :malformed
  }
}

// A reply that can't be sent is like one that the network lost, and its sender will ask again.
fn send(socket: net.Socket, to: Sender, reply: Reply) {
  _ = Udp.reply(socket, to.peer, protocol.format(to.tag, reply))
}
