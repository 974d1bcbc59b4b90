// Receives datagrams and answers them. One task owns the Directory, so requests take effect one at
// a time. A slow disk can block the store's whole core, so the socket has a core of its own.
//
// A lookup in a large service costs far more than a heartbeat. So lookups wait in a line of their
// own, and an overload drops them. If it filled the socket's buffer instead, drains would be lost,
// and live instances would seem silent.
import cores
import net
import queue
import tasks
import server/config
import ./backlog { Backlog, Change }
import ./directory { Directory, Limits, Now }
import ./instance { Slot }
import ./protocol { Command, Query, Reply, Tag }
import ./saver { Inbox, Saver }
import ./senders { Access }
import ./silence { Uptime }

const review_interval = 1s
const sweep_interval = 1m
const save_interval = 1s

// Under load, reading and answering lookups take turns of about the same length.
const datagrams_per_turn = 256
const lookup_turn = 1ms
const max_waiting_lookups = 1000

// These keep each change to the store small.
const max_drains_per_save = 10_000
const max_forgotten_per_sweep = 10_000

// Every listed instance has room to wait for the disk at once. Other drains, such as repeats, are
// extra, and could come in any number. A zone's order waits for the disk as an extra drain does.
const max_extra_drains = 10_000
const max_unsaved = Limits {}.instances + max_extra_drains

// Where a reply goes.
data Sender { peer: net.Peer, tag: Tag }

data Lookup { query: Query, sender: Sender }

// A drain that has taken effect, and who is waiting to hear that it's on disk. A zone's order has
// no slot, since every save takes the orders.
data Unsaved { slot: Slot?, sender: Sender, is_extra: Bool }

// What to tell those who were waiting for one save.
data Outcome { senders: List<Sender>, reply: Reply }

// Drains go to the store's core by the first queue, and their outcomes come back by the second.
locked port SaveQueue = queue.Queue<Unsaved> { handle }
locked port OutcomeQueue = queue.Queue<Outcome> { handle }

// How many of the drains in the SaveQueue are extra.
locked port ExtraDrains = Tally { add, count }

type Tally { total: Int = 0 }

fn Tally.add(edit self, amount: Int) { @total += amount }

fn Tally.count(self) -> Int { @total }

// The Saver goes to the store's core once the socket is open. So a start that can't listen saves
// nothing, and counts as downtime.
locked port Handover = queue.Queue<Saver> { handle }

fn save_queue(take request: queue.Request<Unsaved>) -> queue.Response<Unsaved> {
  SaveQueue.handle(request)
}

fn outcome_queue(take request: queue.Request<Outcome>) -> queue.Response<Outcome> {
  OutcomeQueue.handle(request)
}

fn handover(take request: queue.Request<Saver>) -> queue.Response<Saver> {
  Handover.handle(request)
}

type Server {
  socket: read net.Socket,
  access: Access,
  directory: Directory,
  started: MonotonicTime,
  lookups: Deque<Lookup> = Deque(),
  next_review: Uptime = 0s,
  next_sweep: Uptime = 0s,
}

// Returns once the process is told to stop, or fails if the socket does. Either way, it first saves
// what has changed.
pub fn serve(address: net.Address, access: Access) {
  with SaveQueue = queue.Queue<Unsaved>.new(max_unsaved),
      OutcomeQueue = queue.Queue<Outcome>.new(1),
      ExtraDrains = Tally {},
      Handover = queue.Queue<Saver>.new(1),
      Inbox = Backlog.new() {
    // The store is kept up on core 0, which is main's.
    cores.each(2, core => if core == 0 { keep_saving() } else { start(address, access) })
  }
}

// Saves drains as they come, and any other changes once a second. A large backlog is saved a part
// at a time, and drains get their turn between the parts.
fn keep_saving() {
  claim before save_drains(_, drains) {
    last queue.pop_many<Unsaved>(_, _) returned :ok(batch) and drains == batch
  }

  :ok(resumed) = take queue.pop(handover) else return
  var saver = resumed, next_save = Clock.monotonic() + save_interval
  while not tasks.is_canceled() {
    // With no time at all, this wouldn't even take the drains that are waiting.
    time_left = max(next_save - Clock.monotonic(), 1ms)
    match tasks.limit_waits(time_left, () => queue.pop_many(save_queue, max_drains_per_save)) {
      :ok(batch) => save_drains(edit saver, batch)
      :not_yet => {}
      :done => break
    }

    now = Clock.monotonic()
    if now >= next_save and not saver.save_some() { next_save = now + save_interval }
  }

  while saver.save_some() {}
  queue.close(outcome_queue)
}

fn save_drains(edit saver: Saver, batch: [Unsaved]) {
  // A drain is only confirmed if the latest save succeeded, and that save had its whole batch.
  claim before report(_, reply) { reply is :unsaved or last Saver.save returned true }
  claim before report(reported, _) { reported == batch }
  claim before Saver.save(_, slots) { slots == batch.filter_map(unsaved => unsaved.slot) }

  ExtraDrains.add(-batch.count(unsaved => unsaved.is_extra))
  is_saved = saver.save(batch.filter_map(unsaved => unsaved.slot))
  report(batch, if is_saved { :ok } else { :unsaved })
}

fn report(batch: [Unsaved], reply: Reply) {
  claim before queue.put<Outcome>(_, outcome) { outcome.reply == reply }

  senders = batch.map(unsaved => unsaved.sender)
  _ = queue.put(outcome_queue, Outcome { senders, reply })
}

fn start(address: net.Address, access: Access) {
  socket = net.listen_udp(address.host, address.port)
  port = LocalPort.of_socket(socket) else panic("an open UDP socket has a port")
  (directory, resumed) = saver.resume()
  _ = queue.put(handover, resumed)

  Console.line("listening on {address.line_with_port(port)}")
  run_socket(socket, access, directory)
}

fn run_socket(socket: net.Socket, access: Access, take directory: Directory) {
  claim never uses files

  var server = Server { socket, access, directory, started: Clock.monotonic() }
  (was_told_to_stop, _) = tasks.all(
    () => {
      was_canceled =
        tasks.cancel_when(() => server.answer_requests(), () => { _ = Signal.wait_for_term() })
      queue.close(save_queue)
      was_canceled
    },
    () => send_outcomes(socket),
  )
  if not was_told_to_stop { fail config.exit_error(1, "the socket failed") }
}

fn send_outcomes(socket: net.Socket) {
  claim before send(_, _, reply) {
    last queue.pop<Outcome>(_) returned :ok(outcome) and reply == outcome.reply
  }

  while queue.pop(outcome_queue) is :ok(outcome) {
    for sender in outcome.senders { send(socket, sender, outcome.reply) }
  }
}

// Returns true once the task is canceled, or false if the socket fails.
fn Server.answer_requests(edit self) -> Bool {
  var turns = 1
  while not tasks.is_canceled() {
    _ = @catch_up()
    @sweep_if_due()
    if not @receive(limit: turns * datagrams_per_turn) { return false }

    // One page of very many services can take several turns, and then reading gets as many.
    began = @uptime()
    @answer_lookups()
    turns = max((@uptime() - began) / lookup_turn, 1)
  }

  true
}

fn Server.uptime(self) -> Uptime { Clock.monotonic() - @started }

// Returns the time, after any review that's due by then. The process can be paused at any point,
// and the socket then keeps only some instances' heartbeats. If those were heard before the review,
// it would miss the mass silence, and drop all the others.
fn Server.catch_up(edit self) -> Now {
  claim if result.uptime >= old @next_review {
    Directory.review(now: result.uptime) called and @next_review == result.uptime + 1s
  } else {
    @next_review == old @next_review
  }

  now = Now { uptime: @uptime(), date: Clock.now() }
  if now.uptime >= @next_review {
    for slot in @directory.review(now.uptime) { @note_change(slot) }
    @next_review = now.uptime + review_interval
  }

  now
}

fn Server.sweep_if_due(edit self) {
  now = @uptime()
  if now < @next_sweep { return }
  for slot in @directory.forget_drains(now, max_forgotten_per_sweep) { @note_change(slot) }
  if @directory.forget_openings(now) { @note_orders() }
  @next_sweep = now + sweep_interval
}

fn Server.note_change(self, slot: Slot, was_vacant: Bool = false) {
  Inbox.add(Change { slot, record: @directory.record_of(slot), was_vacant })
}

// This copies up to 1,000 orders, so that the disk never has a mix of old and new that exceeds
// that.
fn Server.note_orders(self) { Inbox.set_orders(@directory.zones.orders) }

// Handles the datagrams that have arrived, after waiting for one if there's nothing else to do.
// Returns false if the socket failed.
fn Server.receive(edit self, limit: Int) -> Bool {
  var datagram = List<u8>()
  if @lookups.is_empty() {
    received = tasks.limit_waits(
      @next_review - @uptime(),
      () => Udp.receive(@socket, edit datagram, protocol.max_datagram_size),
    )
    match received {
      :ok(_, peer) => @handle(peer, datagram)
      :refused | :timed_out | :canceled => return true
      :closed | :malformed => return false
    }
  }

  for _ in 0..limit {
    datagram.clear()
    match Udp.receive_now(@socket, edit datagram, protocol.max_datagram_size) {
      :ok(_, peer) => @handle(peer, datagram)
      :empty | :refused => break
      :closed => return false
    }
  }

  true
}

// An answer is sent as soon as it's worked out, so it never misses a drain that was received.
fn Server.answer_lookups(edit self) {
  now = @catch_up().uptime
  while @lookups.pop_front() is some(Lookup { query, sender }) {
    send(@socket, sender, answer(@directory, query, now))
    if @uptime() >= now + lookup_turn { return }
  }
}

pub fn answer(directory: Directory, query: Query, now: Uptime) -> Reply {
  match query {
    :find(service, caller) => :found(directory.find(service, caller))
    :services(after) => :page(directory.services_page(after, now))
    :list(service, after) => :page(directory.instances_page(service, after, now))
    :zones(after) => :page(directory.zones_page(after))
  }
}

fn Server.handle(edit self, peer: net.Peer, datagram: [u8]) {
  // Only an operator gets to see or to steer.
  claim before Server.run(_, command, _) {
    command is :up(_) | :drain(_) | :query(:find(_, _)) | :malformed
      or (peer.endpoint()?.address is some(address)
        and old @access.operators.any(network => network.contains(address)))
  }

  source = peer.endpoint()?.address else return
  if not senders.is_allowed(source, @access.allowed) { return }
  request = protocol.parse(datagram) else return
  sender = Sender { peer, tag: request.tag }
  if request.needs_operator and not senders.is_allowed(source, @access.operators) {
    send(@socket, sender, :forbidden)
    return
  }

  reply = @run(request.command, sender) catch refusal { :refused(refusal) }
  send(@socket, sender, reply else return)
}

// Returns none if there's no reply yet.
fn Server.run(edit self, command: Command, sender: Sender) -> Reply? {
  // A drain or an order is in the Inbox before the Saver is asked for it, and so is a heartbeat's
  // news.
  claim before queue_drain(unsaved) {
    if unsaved.slot is some(drained) {
      Server.note_change(slot: drained) called
    } else {
      Server.note_orders called
    }
  }

  claim after Directory.hear(_, heartbeat, _) returned true {
    Server.note_change(slot: heartbeat.slot) called
  }

  // Only `save_drains` confirms a drain or an order.
  claim if succeeds and command is :drain(_) | :steer(_, _) { result is none or result == :unsaved }

  // The directory is given the time up to which it has been reviewed.
  claim before Directory.hear(_, _, now) { last Server.catch_up returned now }
  claim before Directory.drain(_, _, now) { last Server.catch_up returned now }
  claim before Directory.believe_silence(_, _, _, now) { last Server.catch_up returned now }

  match command {
    :up(heartbeat) => {
      now = @catch_up()
      was_vacant = @directory.is_vacant(heartbeat.slot)
      if @directory.hear(heartbeat, now) { @note_change(heartbeat.slot, was_vacant) }
      :ok
    }
    :drain(drain) => {
      now = @catch_up()
      was_vacant = @directory.is_vacant(drain.slot)
      is_extra = not @directory.is_listed(drain)
      @directory.drain(drain, now)
      @note_change(drain.slot, was_vacant)
      if queue_drain(Unsaved { slot: drain.slot, sender, is_extra }) { none } else { :unsaved }
    }
    :query(query) => {
      if @lookups.size < max_waiting_lookups { @lookups.push_back(Lookup { query, sender }) }

      none
    }
    :steer(zone, order) => {
      now = @catch_up()
      @directory.steer(zone, order, now)
      @note_orders()
      if queue_drain(Unsaved { slot: none, sender, is_extra: true }) { none } else { :unsaved }
    }
    :gone(service, sent) => {
      now = @catch_up()
      dropped = @directory.believe_silence(service, sent, now)
      for slot in dropped { @note_change(slot) }
      :dropped(dropped.size)
    }
    :malformed => :malformed
  }
}

// Returns false if too many drains are waiting already.
fn queue_drain(unsaved: Unsaved) -> Bool {
  if ExtraDrains.count() >= max_extra_drains or not queue.try_put(save_queue, unsaved) {
    return false
  }

  if unsaved.is_extra { ExtraDrains.add(1) }
  true
}

// A reply that can't be sent is like one that the network lost, and its sender will ask again.
fn send(socket: net.Socket, to: Sender, reply: Reply) {
  _ = Udp.reply(socket, to.peer, protocol.format(to.tag, reply))
}
