// The loop that runs the Saver on the store's core, and the queues between that and the socket's.
//
// A drain or a zone's order takes effect at once, but its OK has to wait for the disk. So the
// socket's core queues a Waiter for it, and gets back an Outcome once a save has been tried.
import queue
import tasks
import ./directory { Limits }
import ./instance { Slot }
import ./protocol { Reply }
import ./saver { Saver }
import ./senders { Sender }

const save_interval = 1s

// This keeps each change to the store small.
const max_waiters_per_save = 10_000

// Every listed instance has room to wait for its drain at once. Any other waiter is extra, such as
// one for a repeated drain or an order, and those could come in any number.
const max_extra_waiters = 10_000
pub const max_waiters = Limits {}.instances + max_extra_waiters

// An order needn't name its zone, since every save takes all the orders.
pub type Awaited = drain(Slot, was_listed: Bool) | order

// A sender who is waiting to hear that its request is on disk.
pub data Waiter { sender: Sender, awaited: Awaited }

fn Waiter.is_extra(self) -> Bool {
  match @awaited {
    :drain(_, was_listed) => not was_listed
    :order => true
  }
}

fn Waiter.drained_slot(self) -> Slot? {
  claim if @awaited is :drain(slot, _) { result == slot } else { result is none }

  :drain(slot, _) = @awaited else return none
  slot
}

// What to tell those who were waiting for one save.
pub data Outcome { senders: List<Sender>, reply: Reply }

// Waiters go to the store's core by the first queue, and their outcomes come back by the second.
pub locked port WaiterQueue = queue.Queue<Waiter> { handle }
pub locked port OutcomeQueue = queue.Queue<Outcome> { handle }

// How many of the waiters in the WaiterQueue are extra.
pub locked port ExtraWaiters = Tally { add, count }

pub data Tally { total: Int = 0 }

fn Tally.add(edit self, amount: Int) { @total += amount }

fn Tally.count(self) -> Int { @total }

// The Saver goes to the store's core once the socket is open. So a start that can't listen saves
// nothing, and counts as downtime.
pub locked port Handover = queue.Queue<Saver> { handle }

pub fn waiter_queue(take request: queue.Request<Waiter>) -> queue.Response<Waiter> {
  WaiterQueue.handle(request)
}

pub fn outcome_queue(take request: queue.Request<Outcome>) -> queue.Response<Outcome> {
  OutcomeQueue.handle(request)
}

pub fn handover(take request: queue.Request<Saver>) -> queue.Response<Saver> {
  Handover.handle(request)
}

// Returns false if too many are waiting already.
pub fn add_waiter(waiter: Waiter) -> Bool {
  if ExtraWaiters.count() >= max_extra_waiters or not queue.try_put(waiter_queue, waiter) {
    return false
  }

  if waiter.is_extra() { ExtraWaiters.add(1) }
  true
}

// Saves for the waiters as they come, and saves any other changes once a second. A large backlog is
// saved a part at a time, and waiters get their turn between the parts.
pub fn keep_saving() {
  claim before save_and_report(_, waiters) {
    last queue.pop_many<Waiter>(_, _) returned :ok(batch) and waiters == batch
  }

  :ok(resumed) = take queue.pop(handover) else return
  var saver = resumed, next_save = Clock.monotonic() + save_interval
  while not tasks.is_canceled() {
    // With no time at all, this wouldn't even take the waiters that are queued.
    time_left = max(next_save - Clock.monotonic(), 1ms)
    match tasks.limit_waits(time_left, () => queue.pop_many(waiter_queue, max_waiters_per_save)) {
      :ok(batch) => save_and_report(edit saver, batch)
      :not_yet => {}
      :done => break
    }

    now = Clock.monotonic()
    if now >= next_save and not saver.save_some() { next_save = now + save_interval }
  }

  while saver.save_some() {}
  queue.close(outcome_queue)
}

fn save_and_report(edit saver: Saver, batch: [Waiter]) {
  // A waiter only gets OK if the latest save succeeded, and that save had its whole batch.
  claim before report(_, reply) { reply is :unsaved or last Saver.save returned true }
  claim before report(reported, _) { reported == batch }
  claim before Saver.save(_, slots) { slots == batch.filter_map(waiter => waiter.drained_slot()) }

  ExtraWaiters.add(-batch.count(waiter => waiter.is_extra()))
  is_saved = saver.save(batch.filter_map(waiter => waiter.drained_slot()))
  report(batch, if is_saved { :ok } else { :unsaved })
}

fn report(batch: [Waiter], reply: Reply) {
  claim before queue.put<Outcome>(_, outcome) { outcome.reply == reply }

  senders = batch.map(waiter => waiter.sender)
  _ = queue.put(outcome_queue, Outcome { senders, reply })
}
