// A copy of the directory on disk, so that a restart changes nobody's subset, and a late heartbeat
// is refused after one too. A slot's instance and its drain are always saved together.
import server/rules
import server/saved_state
import server/store
import ./directory { Directory }
import ./instance { Address, Drain, Listed, Name, Record, Slot, UnixMs, Zone }
import ./zones { Order }

// While there's a list, the date is saved this often, so that a start can tell how long it was
// down.
const dating_interval = 1m
const max_downtime = 1h

data Drained { started: UnixMs }

pub type State {
  drains: store.Table<(Name, Address), Drained> = store.Table(),
  instances: store.Table<(Name, Address), Listed> = store.Table(),
  last_saved: Moment = Moment.epoch(),
  zones: store.Table<Zone, Order> = store.Table(),
}

pub State is store.Tables

pub State is saved_state.Stored {
  fn rules(_before: State, _after: State, edit _tx: saved_state.Tx) {}
}

pub const database = saved_state.Database<State>.new()

pub fn has_list() -> Bool { database.state().instances.size() > 0 }

pub fn last_saved() -> Moment { database.state().last_saved }

// A clock that has been set back needs saving too, or the next downtime would seem shorter.
pub fn is_date_due(last_saved: Moment, now: Moment) -> Bool {
  now - last_saved >= dating_interval or last_saved - now >= dating_interval
}

// The directory may have gone on running for up to `dating_interval` after its last save.
pub fn is_too_old(last_saved: Moment, now: Moment) -> Bool {
  claim if now - last_saved <= 61m { not result }
  claim if now - last_saved >= 62m { result }

  now - last_saved > max_downtime + dating_interval
}

// Also returns the slots of the instances that it has left out, whose addresses an earlier build
// accepted and this one doesn't. They couldn't drain, and a page that ended at one couldn't go on.
pub fn load(discards_list: Bool) -> (Directory, List<Slot>) {
  var directory = Directory.new(), left_out = List<Slot>()
  state = database.state()
  for row in state.drains.all() {
    directory.restore_drain(Drain { slot: slot_of(row.key()), started: row.value().started })
  }

  for row in state.zones.all() { directory.restore_order(row.key(), row.value()) }

  if discards_list { return (directory, left_out) }
  for row in state.instances.all() {
    slot = slot_of(row.key())
    if instance.parse_address(slot.address) is none {
      left_out.push(slot)
    } else {
      directory.restore_instance(slot, row.value())
    }
  }

  (directory, left_out)
}

// Returns once the records, the orders and the date are on disk. Any `orders` replace all that were
// there. If `discards_list`, the list that was there goes.
pub fn save(records: Map<Slot, Record>, orders: Map<Zone, Order>?, discards_list: Bool) {
  database.change(rules.no_caller(), (state, tx) => {
    if discards_list { state.instances.clear() }
    for slot, record in records { state.put(slot, record) }
    if orders is some(latest) { state.replace_orders(latest) }
    state.last_saved = tx.now
  })
}

// The store counts even the removal of a row that isn't there as an edit.
fn State.put(edit self, slot: Slot, record: Record) {
  key = key_of(slot)
  match record.listed {
    some(listed) => @instances.put(key, listed)
    none => if @instances.has(key) { @instances.remove(key) }
  }

  match record.drained {
    some(started) => @drains.put(key, Drained { started })
    none => if @drains.has(key) { @drains.remove(key) }
  }
}

fn State.replace_orders(edit self, orders: Map<Zone, Order>) {
  for zone in @zones.all().map(row => copy row.key()) {
    if not orders.has(zone) { @zones.remove(zone) }
  }

  for zone, order in orders {
    if @zones.get(zone) != order { @zones.put(zone, order) }
  }
}

fn key_of(slot: Slot) -> (Name, Address) { (slot.service, slot.address) }

fn slot_of(key: (Name, Address)) -> Slot { Slot { service: key.0, address: key.1 } }
