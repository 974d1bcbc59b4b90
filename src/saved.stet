// A copy of the directory's drains on disk, so that a late heartbeat is refused after a restart
// too. Listings aren't saved, since heartbeats bring them back.
import server/rules
import server/saved_state
import server/store
import ./directory { Directory }
import ./instance { Address, Drain, Name, Slot, Stamp }

pub type State { drains: store.Table<(Name, Address), Stamp> = store.Table() }
pub State is store.Tables

pub State is saved_state.Stored {
  fn rules(_before: State, _after: State, edit _tx: saved_state.Tx) {}
}

pub const database = saved_state.Database<State>.new()

pub fn load() -> Directory {
  var directory = Directory.new()
  state = database.state()
  for row in state.drains.all() {
    (service, address) = row.key()
    _ = directory.drain(Drain { slot: Slot { service, address }, stamp: row.value() })
  }

  directory
}

// Returns once the drains are on disk. Pass what `Directory.drain` returned, in the same order.
pub fn save(drains: [Drain]) {
  database.change(rules.no_caller(), (state, _) => {
    for drain in drains {
      state.drains.put((drain.slot.service, drain.slot.address), drain.stamp)
    }
  })
}
