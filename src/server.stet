// Receives datagrams and answers them. One task owns the Directory, so requests take effect one at
// a time. A slow disk can block the store's whole core, so the socket has a core of its own, and
// save_loop.stet has what runs on the store's.
//
// A lookup in a large service costs far more than a heartbeat. So lookups wait in a line of their
// own, and an overload drops them. If it filled the socket's buffer instead, drains would be lost,
// and live instances would seem silent.
import cores
import net
import queue
import tasks
import server/config
import ./backlog { Backlog, Change }
import ./directory { Directory, Now }
import ./instance { Slot }
import ./protocol { Command, Query, Reply }
import ./save_loop { ExtraWaiters, Handover, Outcome, OutcomeQueue, Tally, Waiter, WaiterQueue }
import ./saver { Inbox, Saver }
import ./senders { Access, Sender }
import ./silence { Uptime }

const check_interval = 1s
const sweep_interval = 1m

// Under load, reading and answering lookups take turns of about the same length.
const datagrams_per_turn = 256
const lookup_turn = 1ms
const max_waiting_lookups = 1000

// This keeps each change to the store small.
const max_forgotten_per_sweep = 10_000

data Lookup { query: Query, sender: Sender }

type Server {
  socket: read net.Socket,
  access: Access,
  directory: Directory,
  started: MonotonicTime,
  lookups: Deque<Lookup> = Deque(),
  next_check: Uptime = 0s,
  next_sweep: Uptime = 0s,
}

// Returns once the process is told to stop, or fails if the socket does. Either way, it first saves
// what has changed.
pub fn serve(address: net.Address, access: Access) {
  with WaiterQueue = queue.Queue<Waiter>.new(save_loop.max_waiters),
      OutcomeQueue = queue.Queue<Outcome>.new(1),
      ExtraWaiters = Tally {},
      Handover = queue.Queue<Saver>.new(1),
      Inbox = Backlog.new() {
    // The store is kept up on core 0, which is main's.
    cores.each(2, core => if core == 0 { save_loop.keep_saving() } else { start(address, access) })
  }
}

fn start(address: net.Address, access: Access) {
  socket = net.listen_udp(address.host, address.port)
  port = LocalPort.of_socket(socket) else panic("an open UDP socket has a port")
  (directory, resumed) = saver.resume()
  _ = queue.put(save_loop.handover, resumed)

  Console.line("listening on {address.line_with_port(port)}")
  run_socket(socket, access, directory)
}

fn run_socket(socket: net.Socket, access: Access, take directory: Directory) {
  claim never uses files

  var server = Server { socket, access, directory, started: Clock.monotonic() }
  (was_told_to_stop, _) = tasks.all(
    () => {
      was_canceled =
        tasks.cancel_when(() => server.answer_requests(), () => { _ = Signal.wait_for_term() })
      queue.close(save_loop.waiter_queue)
      was_canceled
    },
    () => send_outcomes(socket),
  )
  if not was_told_to_stop { fail config.exit_error(1, "the socket failed") }
}

fn send_outcomes(socket: net.Socket) {
  claim before send(_, _, reply) {
    last queue.pop<Outcome>(_) returned :ok(outcome) and reply == outcome.reply
  }

  while queue.pop(save_loop.outcome_queue) is :ok(outcome) {
    for sender in outcome.senders { send(socket, sender, outcome.reply) }
  }
}

// Returns true once the task is canceled, or false if the socket fails.
fn Server.answer_requests(edit self) -> Bool {
  var turns = 1
  while not tasks.is_canceled() {
    _ = @catch_up()
    @sweep_if_due()
    if not @receive(limit: turns * datagrams_per_turn) { return false }

    // One page of very many services can take several turns, and then reading gets as many.
    began = @uptime()
    @answer_lookups()
    turns = max((@uptime() - began) / lookup_turn, 1)
  }

  true
}

fn Server.uptime(self) -> Uptime { Clock.monotonic() - @started }

// Returns the time, after any check that's due by then. The process can be paused at any point,
// and the socket then keeps only some instances' heartbeats. If those were heard before the check,
// it would miss the mass silence, and drop all the others.
fn Server.catch_up(edit self) -> Now {
  claim if result.uptime >= old @next_check {
    Directory.check_silence(now: result.uptime) called and @next_check == result.uptime + 1s
  } else {
    @next_check == old @next_check
  }

  now = Now { uptime: @uptime(), date: Clock.now() }
  if now.uptime >= @next_check {
    for slot in @directory.check_silence(now.uptime) { @note_change(slot) }
    @next_check = now.uptime + check_interval
  }

  now
}

fn Server.sweep_if_due(edit self) {
  now = @uptime()
  if now < @next_sweep { return }
  for slot in @directory.forget_drains(now, max_forgotten_per_sweep) { @note_change(slot) }
  if @directory.forget_openings(now) { @note_orders() }
  @next_sweep = now + sweep_interval
}

fn Server.note_change(self, slot: Slot, was_vacant: Bool = false) {
  Inbox.add(Change { slot, record: @directory.record_of(slot), was_vacant })
}

// This copies up to 1,000 orders, so that the disk never has a mix of old and new that exceeds
// that.
fn Server.note_orders(self) { Inbox.set_orders(@directory.zones.orders) }

// Handles the datagrams that have arrived, after waiting for one if there's nothing else to do.
// Returns false if the socket failed.
fn Server.receive(edit self, limit: Int) -> Bool {
  var datagram = List<u8>()
  if @lookups.is_empty() {
    received = tasks.limit_waits(
      @next_check - @uptime(),
      () => Udp.receive(@socket, edit datagram, protocol.max_datagram_size),
    )
    match received {
      :ok(_, peer) => @handle(peer, datagram)
      :refused | :timed_out | :canceled => return true
      :closed | :malformed => return false
    }
  }

  for _ in 0..limit {
    datagram.clear()
    match Udp.receive_now(@socket, edit datagram, protocol.max_datagram_size) {
      :ok(_, peer) => @handle(peer, datagram)
      :empty | :refused => break
      :closed => return false
    }
  }

  true
}

// An answer is sent as soon as it's worked out, so it never misses a drain that was received.
fn Server.answer_lookups(edit self) {
  now = @catch_up().uptime
  while @lookups.pop_front() is some(Lookup { query, sender }) {
    send(@socket, sender, answer(@directory, query, now))
    if @uptime() >= now + lookup_turn { return }
  }
}

pub fn answer(directory: Directory, query: Query, now: Uptime) -> Reply {
  match query {
    :find(service, caller) => :found(directory.find(service, caller))
    :services(after) => :page(directory.services_page(after, now))
    :list(service, after) => :page(directory.instances_page(service, after, now))
    :zones(after) => :page(directory.zones_page(after))
  }
}

fn Server.handle(edit self, peer: net.Peer, datagram: [u8]) {
  // Only an operator gets to see or to steer.
  claim before Server.run(_, command, _) {
    command is :up(_) | :drain(_) | :query(:find(_, _)) | :malformed
      or (peer.endpoint()?.address is some(address)
        and old @access.operators.any(network => network.contains(address)))
  }

  source = peer.endpoint()?.address else return
  if not senders.is_allowed(source, @access.allowed) { return }
  request = protocol.parse(datagram) else return
  sender = Sender { peer, tag: request.tag }
  if request.needs_operator and not senders.is_allowed(source, @access.operators) {
    send(@socket, sender, :forbidden)
    return
  }

  reply = @run(request.command, sender) catch refusal { :refused(refusal) }
  send(@socket, sender, reply else return)
}

// Returns none if there's no reply yet.
fn Server.run(edit self, command: Command, sender: Sender) -> Reply? {
  // A drain or an order is in the Inbox before the Saver is asked for it, and so is a heartbeat's
  // news.
  claim before save_loop.add_waiter(waiter) {
    if waiter.awaited is :drain(drained, _) {
      Server.note_change(slot: drained) called
    } else {
      Server.note_orders called
    }
  }

  claim after Directory.hear(_, heartbeat, _) returned true {
    Server.note_change(slot: heartbeat.slot) called
  }

  // Only the save loop confirms a drain or an order.
  claim if succeeds and command is :drain(_) | :steer(_, _) { result is none or result == :unsaved }

  // The directory is given the time up to which it has checked for silence.
  claim before Directory.hear(_, _, now) { last Server.catch_up returned now }
  claim before Directory.drain(_, _, now) { last Server.catch_up returned now }
  claim before Directory.believe_silence(_, _, _, now) { last Server.catch_up returned now }

  match command {
    :up(heartbeat) => {
      now = @catch_up()
      was_vacant = @directory.is_vacant(heartbeat.slot)
      if @directory.hear(heartbeat, now) { @note_change(heartbeat.slot, was_vacant) }
      :ok
    }
    :drain(drain) => {
      now = @catch_up()
      was_vacant = @directory.is_vacant(drain.slot)
      was_listed = @directory.is_listed(drain)
      @directory.drain(drain, now)
      @note_change(drain.slot, was_vacant)
      waiter = Waiter { sender, awaited: :drain(drain.slot, was_listed) }
      if save_loop.add_waiter(waiter) { none } else { :unsaved }
    }
    :query(query) => {
      if @lookups.size < max_waiting_lookups { @lookups.push_back(Lookup { query, sender }) }

      none
    }
    :steer(zone, order) => {
      now = @catch_up()
      @directory.steer(zone, order, now)
      @note_orders()
      waiter = Waiter { sender, awaited: :order }
      if save_loop.add_waiter(waiter) { none } else { :unsaved }
    }
    :gone(service, sent) => {
      now = @catch_up()
      dropped = @directory.believe_silence(service, sent, now)
      for slot in dropped { @note_change(slot) }
      :dropped(dropped.size)
    }
    :malformed => :malformed
  }
}

// A reply that can't be sent is like one that the network lost, and its sender will ask again.
fn send(socket: net.Socket, to: Sender, reply: Reply) {
  _ = Udp.reply(socket, to.peer, protocol.format(to.tag, reply))
}
