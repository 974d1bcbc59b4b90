// Brings the disk up to date with the directory. The socket's core notes each change, which never
// waits, and one Saver on the store's core writes them.
import ./backlog { Backlog, Change }
import ./instance { Slot }
import ./saved

// This keeps each change to the store small, so that a drain never waits long behind one.
const max_changes_per_save = 10_000

// The changes that the Saver has yet to pick up.
pub locked port Inbox = Backlog { add, take_all }

pub type Saver { backlog: Backlog = Backlog.new(), is_failing: Bool = false }

pub fn Saver.new() -> Saver { Saver {} }

// Returns true once all that has been noted of these slots is on disk.
pub fn Saver.save(edit self, slots: [Slot]) -> Bool {
  claim if result { last saved.save returned _ }

  @backlog.add_all(Inbox.take_all())
  saved.save(@backlog.changes_in(slots)) catch e {
    if not @is_failing { Log.line("couldn't save, and will keep trying: {e}") }
    @is_failing = true
    return false
  }

  @backlog.finish_saving(slots)
  @is_failing = false
  true
}

// Saves the changes that have waited longest. Returns true if that worked, and more are waiting.
pub fn Saver.save_some(edit self) -> Bool {
  @backlog.add_all(Inbox.take_all())
  slots = @backlog.oldest(max_changes_per_save)
  not slots.is_empty() and @save(slots) and not @backlog.is_empty()
}
