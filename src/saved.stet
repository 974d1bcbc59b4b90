// A copy of the directory's drains on disk, so that a late heartbeat is refused after a restart
// too. Listings aren't saved, since heartbeats bring them back.
import server/rules
import server/saved_state
import server/store
import ./directory { Directory }
import ./instance { Address, Drain, Name, Slot, UnixMs }

data Drained { started: UnixMs }

pub type State { drains: store.Table<(Name, Address), Drained> = store.Table() }
pub State is store.Tables

pub State is saved_state.Stored {
  fn rules(_before: State, _after: State, edit _tx: saved_state.Tx) {}
}

pub const database = saved_state.Database<State>.new()

pub fn load() -> Directory {
  var directory = Directory.new()
  state = database.state()
  for row in state.drains.all() {
    (service, address) = row.key()
    directory.restore(Drain { slot: Slot { service, address }, started: row.value().started })
  }

  directory
}

// What `Directory.drain` or `Directory.forget_drains` returned.
pub type Update = remember(Drain) | forget(List<Slot>)

// Returns once the updates are on disk. They have to come in the order that they were made.
pub fn save(updates: [Update]) {
  database.change(rules.no_caller(), (state, _) => {
    for update in updates {
      match update {
        :remember(Drain { slot, started }) => state.drains.put(key_of(slot), Drained { started })
        :forget(slots) => for slot in slots { state.drains.remove(key_of(slot)) }
      }
    }
  })
}

fn key_of(slot: Slot) -> (Name, Address) { (slot.service, slot.address) }
