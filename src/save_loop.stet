// The loop that runs the Saver on the store's core, and the queues between that and the socket's.
import queue
import tasks
import ./directory { Limits }
import ./instance { Slot }
import ./protocol { Reply }
import ./saver { Saver }
import ./senders { Sender }

const save_interval = 1s

// This keeps each change to the store small.
const max_drains_per_save = 10_000

// Every listed instance has room to wait for the disk at once. Other drains, such as repeats, are
// extra, and could come in any number. A zone's order waits for the disk as an extra drain does.
const max_extra_drains = 10_000
pub const max_unsaved = Limits {}.instances + max_extra_drains

// A drain that has taken effect, and who is waiting to hear that it's on disk. A zone's order has
// no slot, since every save takes the orders.
pub data Unsaved { slot: Slot?, sender: Sender, is_extra: Bool }

// What to tell those who were waiting for one save.
pub data Outcome { senders: List<Sender>, reply: Reply }

// Drains go to the store's core by the first queue, and their outcomes come back by the second.
pub locked port SaveQueue = queue.Queue<Unsaved> { handle }
pub locked port OutcomeQueue = queue.Queue<Outcome> { handle }

// How many of the drains in the SaveQueue are extra.
pub locked port ExtraDrains = Tally { add, count }

pub data Tally { total: Int = 0 }

fn Tally.add(edit self, amount: Int) { @total += amount }

fn Tally.count(self) -> Int { @total }

// The Saver goes to the store's core once the socket is open. So a start that can't listen saves
// nothing, and counts as downtime.
pub locked port Handover = queue.Queue<Saver> { handle }

pub fn save_queue(take request: queue.Request<Unsaved>) -> queue.Response<Unsaved> {
  SaveQueue.handle(request)
}

pub fn outcome_queue(take request: queue.Request<Outcome>) -> queue.Response<Outcome> {
  OutcomeQueue.handle(request)
}

pub fn handover(take request: queue.Request<Saver>) -> queue.Response<Saver> {
  Handover.handle(request)
}

// Returns false if too many drains are waiting already.
pub fn queue_drain(unsaved: Unsaved) -> Bool {
  if ExtraDrains.count() >= max_extra_drains or not queue.try_put(save_queue, unsaved) {
    return false
  }

  if unsaved.is_extra { ExtraDrains.add(1) }
  true
}

// Saves drains as they come, and any other changes once a second. A large backlog is saved a part
// at a time, and drains get their turn between the parts.
pub fn keep_saving() {
  claim before save_drains(_, drains) {
    last queue.pop_many<Unsaved>(_, _) returned :ok(batch) and drains == batch
  }

  :ok(resumed) = take queue.pop(handover) else return
  var saver = resumed, next_save = Clock.monotonic() + save_interval
  while not tasks.is_canceled() {
    // With no time at all, this wouldn't even take the drains that are waiting.
    time_left = max(next_save - Clock.monotonic(), 1ms)
    match tasks.limit_waits(time_left, () => queue.pop_many(save_queue, max_drains_per_save)) {
      :ok(batch) => save_drains(edit saver, batch)
      :not_yet => {}
      :done => break
    }

    now = Clock.monotonic()
    if now >= next_save and not saver.save_some() { next_save = now + save_interval }
  }

  while saver.save_some() {}
  queue.close(outcome_queue)
}

fn save_drains(edit saver: Saver, batch: [Unsaved]) {
  // A drain is only confirmed if the latest save succeeded, and that save had its whole batch.
  claim before report(_, reply) { reply is :unsaved or last Saver.save returned true }
  claim before report(reported, _) { reported == batch }
  claim before Saver.save(_, slots) { slots == batch.filter_map(unsaved => unsaved.slot) }

  ExtraDrains.add(-batch.count(unsaved => unsaved.is_extra))
  is_saved = saver.save(batch.filter_map(unsaved => unsaved.slot))
  report(batch, if is_saved { :ok } else { :unsaved })
}

fn report(batch: [Unsaved], reply: Reply) {
  claim before queue.put<Outcome>(_, outcome) { outcome.reply == reply }

  senders = batch.map(unsaved => unsaved.sender)
  _ = queue.put(outcome_queue, Outcome { senders, reply })
}
