// Brings the disk up to date with the directory. The socket's core notes each change, which never
// waits, and one Saver on the store's core writes them.
import ./backlog { Backlog, Change }
import ./directory { Directory }
import ./instance { Slot }
import ./saved

// This keeps each change to the store small, so that a drain never waits long behind one. Saving
// this many forgotten drains takes about 30 ms.
const max_changes_per_save = 5000

// The changes that the Saver has yet to pick up.
pub locked port Inbox = Backlog { add, set_orders, take_all }

pub type Saver {
  backlog: Backlog = Backlog.new(),
  is_failing: Bool = false,

  // The disk still has a list that's too old. The next save has to remove it, or its date would
  // make that list new again.
  discards_list: Bool,
}

// Loads what was saved. Before anyone is answered, the disk is told whether its list was kept, so
// that a crash can't reverse that. If the disk fails, the directory starts anyway.
pub fn resume() -> (Directory, Saver) {
  discards_list = saved.has_list() and saved.is_too_old(saved.last_saved(), Clock.now())
  if discards_list {
    Log.line("discarding the list, which was saved over an hour ago")
  }

  var saver = Saver { discards_list }
  if saved.has_list() { _ = saver.save([]) }
  (directory, left_out) = saved.load(discards_list)
  for slot in left_out {
    saver.backlog.add(Change { slot, record: directory.record_of(slot) })
  }

  (directory, saver)
}

// Returns true once all that has been noted of these slots and of the zones is on disk.
pub fn Saver.save(edit self, slots: [Slot]) -> Bool {
  claim if result { last saved.save returned _ }
  claim before saved.save(to_save, _, _) {
    last Backlog.begin_saving(_, begun) returned waiting
      and begun == slots
      and identical(to_save, waiting)
  }

  claim before Backlog.finish_saving(_, finished) {
    last saved.save(written, _, _) returned _ and identical(finished, written)
  }

  @backlog.add_all(Inbox.take_all())
  records = @backlog.begin_saving(slots)
  saved.save(records, @backlog.orders, @discards_list) catch e {
    if not @is_failing { Log.line("couldn't save, and will keep trying: {e}") }
    @is_failing = true
    return false
  }

  @backlog.finish_saving(records)
  @is_failing = false
  @discards_list = false
  true
}

// Saves the changes that have waited longest, or else the date if that's due. Returns true if that
// worked, and more are waiting.
pub fn Saver.save_some(edit self) -> Bool {
  @backlog.add_all(Inbox.take_all())
  slots = @backlog.oldest(max_changes_per_save)
  is_date_due = saved.has_list() and saved.is_date_due(saved.last_saved(), Clock.now())
  (not @backlog.is_empty() or is_date_due or @discards_list)
    and @save(slots)
    and not @backlog.is_empty()
}
