// The changes that have yet to reach the disk.
//
// Only a slot's latest record is kept. So a save can be put off or repeated, and it never takes a
// slot back to how it was before a drain.
must not panic

import ./instance { Record, Slot }

// All that's now to be saved of a slot.
pub data Change { slot: Slot, record: Record }

// The slots are in the order that they began to wait.
pub type Backlog { records: Map<Slot, Record> = Map() }

pub fn Backlog.new() -> Backlog { Backlog {} }

pub fn Backlog.is_empty(self) -> Bool { @records.is_empty() }

pub fn Backlog.add(edit self, take change: Change) {
  Change { slot, record } = take change
  @records[slot] = record
}

pub fn Backlog.take_all(edit self) -> Backlog { replace(edit self, Backlog {}) }

pub fn Backlog.add_all(edit self, later: Backlog) {
  for slot, record in later.records { @add(Change { slot, record }) }
}

pub fn Backlog.oldest(self, limit: Size) -> List<Slot> {
  List.filled_by(min(limit, @records.size), at => copy @records.key_at(at))
}

// Returns what's waiting for these slots. It stays in the backlog until `finish_saving`.
pub fn Backlog.changes_in(self, slots: [Slot]) -> List<Change> {
  slots.filter_map(slot => Change { slot, record: try @records.get(slot) })
}

pub fn Backlog.finish_saving(edit self, slots: [Slot]) {
  saved = Set.of(slots)
  @records.retain((slot, _) => not saved.has(slot))
}
