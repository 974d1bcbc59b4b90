// The instances that are listed, and the rules for changing that list.
must not panic

import ./instance { Address, Heartbeat, Listing, Name, Slot, Stamp }
import ./subset { Caller, Subset }

// README.md explains each of these.
pub type Refusal = outdated

// The latest heartbeat in a slot.
data Pulse { stamp: Stamp }

// A lookup reads only `listings`, which a repeated heartbeat leaves alone.
pub type Directory {
  listings: Map<Name, Map<Address, Listing>> = Map(),
  pulses: Map<Slot, Pulse> = Map(),
}

pub fn Directory.new() -> Directory { Directory {} }

// Lists an instance, or renews it.
pub fn Directory.hear(edit self, heartbeat: Heartbeat) fails Refusal {
  Heartbeat { slot, stamp, listing } = heartbeat
  if @pulses.get(slot) is some(pulse) and is_older(stamp, pulse.stamp) { fail :outdated }

  @pulses[slot] = Pulse { stamp }
  @listings.get_or_insert(slot.service, Map()).put(slot.address, listing)
}

fn is_older(stamp: Stamp, other: Stamp) -> Bool {
  (stamp.started, stamp.sent) < (other.started, other.sent)
}

pub fn Directory.find(self, service: Name, caller: Caller) -> Subset {
  subset.choose(@listings.get(service) else return [], caller)
}
