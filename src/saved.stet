// A copy of the directory's drains on disk, so that a late heartbeat is refused after a restart
// too. Listings aren't saved, since heartbeats bring them back.
import server/rules
import server/saved_state
import server/store
import ./backlog { Change }
import ./directory { Directory }
import ./instance { Address, Drain, Name, Slot, UnixMs }

data Drained { started: UnixMs }

pub type State { drains: store.Table<(Name, Address), Drained> = store.Table() }
pub State is store.Tables

pub State is saved_state.Stored {
  fn rules(_before: State, _after: State, edit _tx: saved_state.Tx) {}
}

pub const database = saved_state.Database<State>.new()

pub fn load() -> Directory {
  var directory = Directory.new()
  state = database.state()
  for row in state.drains.all() {
    (service, address) = row.key()
    directory.restore(Drain { slot: Slot { service, address }, started: row.value().started })
  }

  directory
}

// Returns once the changes are on disk.
pub fn save(changes: [Change]) {
  database.change(rules.no_caller(), (state, _) => {
    for change in changes { state.apply(change) }
  })
}

fn State.apply(edit self, change: Change) {
  key = key_of(change.slot)
  match change.record.drained {
    some(started) => @drains.put(key, Drained { started })
    none => @drains.remove(key)
  }
}

fn key_of(slot: Slot) -> (Name, Address) { (slot.service, slot.address) }
