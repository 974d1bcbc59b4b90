// A copy of the directory on disk, so that a restart changes nobody's subset, and a late heartbeat
// is refused after one too. A slot's instance and its drain are always saved together.
import server/rules
import server/saved_state
import server/store
import ./backlog { Change }
import ./directory { Directory }
import ./instance { Address, Drain, Listed, Name, Slot, UnixMs }

data Drained { started: UnixMs }

pub type State {
  drains: store.Table<(Name, Address), Drained> = store.Table(),
  instances: store.Table<(Name, Address), Listed> = store.Table(),
}

pub State is store.Tables

pub State is saved_state.Stored {
  fn rules(_before: State, _after: State, edit _tx: saved_state.Tx) {}
}

pub const database = saved_state.Database<State>.new()

pub fn load() -> Directory {
  var directory = Directory.new()
  state = database.state()
  for row in state.drains.all() {
    directory.restore(Drain { slot: slot_of(row.key()), started: row.value().started })
  }

  for row in state.instances.all() { directory.relist(slot_of(row.key()), row.value()) }

  directory
}

// Returns once the changes are on disk.
pub fn save(changes: [Change]) {
  database.change(rules.no_caller(), (state, _) => {
    for change in changes { state.apply(change) }
  })
}

fn State.apply(edit self, change: Change) {
  key = key_of(change.slot)
  match change.record.listed {
    some(listed) => @instances.put(key, listed)
    none => @instances.remove(key)
  }

  match change.record.drained {
    some(started) => @drains.put(key, Drained { started })
    none => @drains.remove(key)
  }
}

fn key_of(slot: Slot) -> (Name, Address) { (slot.service, slot.address) }

fn slot_of(key: (Name, Address)) -> Slot { Slot { service: key.0, address: key.1 } }
