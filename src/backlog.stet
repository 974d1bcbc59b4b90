// The changes that have yet to reach the disk.
//
// Only a slot's latest record is kept. So a save can be put off or repeated, and it never takes a
// slot back to how it was before a drain.
must not panic

import ./instance { Record, Slot, Zone }
import ./zones { Order }

// `record` is all that's now to be saved of the slot. `was_vacant` says that there was nothing
// before.
pub data Change { slot: Slot, record: Record, was_vacant: Bool = false }

data Entry { record: Record, was_vacant: Bool }

pub type Backlog {
  // No slot is moved back in the line while it waits.
  entries: Map<Slot, Entry> = Map(),

  // Every zone's order, if any has changed. They're few, so they go with the very next save.
  pub readonly orders: Map<Zone, Order>? = none,
}

pub fn Backlog.new() -> Backlog { Backlog {} }

pub fn Backlog.is_empty(self) -> Bool { @entries.is_empty() and @orders is none }

// An instance that comes and goes between two saves leaves nothing behind. Otherwise the backlog
// would grow for as long as the disk was out.
pub fn Backlog.add(edit self, change: Change) {
  claim @entries.get(change.slot)?.record == change.record
    or (change.record == (Record {}) and not @entries.has(change.slot))
  claim every slot: Slot {
    slot == change.slot or @entries.get(slot) == old @entries.get(slot)
  }

  was_vacant = @entries.get(change.slot)?.was_vacant else change.was_vacant
  if was_vacant and change.record == (Record {}) {
    @entries.swap_remove(change.slot)
  } else {
    @entries[change.slot] = Entry { record: change.record, was_vacant }
  }
}

pub fn Backlog.set_orders(edit self, take orders: Map<Zone, Order>) { @orders = orders }

pub fn Backlog.take_all(edit self) -> Backlog { replace(edit self, Backlog {}) }

pub fn Backlog.add_all(edit self, later: Backlog) {
  claim @orders == (later.orders else old @orders)

  if later.orders is some(orders) { @set_orders(orders) }
  for slot, entry in later.entries {
    @add(Change { slot, record: entry.record, was_vacant: entry.was_vacant })
  }
}

pub fn Backlog.oldest(self, limit: Size) -> List<Slot> {
  List.filled_by(min(limit, @entries.size), at => copy @entries.key_at(at))
}

// Returns what's waiting for these slots. It stays in the backlog until `finish_saving`.
pub fn Backlog.begin_saving(edit self, slots: [Slot]) -> Map<Slot, Record> {
  claim every slot: Slot {
    result.get(slot) == if slots.has(slot) { old @entries.get(slot)?.record } else { none }
  }

  var records = Map<Slot, Record>()
  for slot in slots {
    edit entry = @entries.get(slot) else continue
    entry.was_vacant = false  // Even a save that fails may reach the disk.
    records[slot] = entry.record
  }

  records
}

// Call this after a save that had these records and the orders.
pub fn Backlog.finish_saving(edit self, saved: Map<Slot, Record>) {
  @entries.retain((slot, _) => not saved.has(slot))
  @orders = none
}
