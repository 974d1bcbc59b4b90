// The instances that are listed, and the rules for changing that list.
must not panic

import ./instance { Address, Drain, Heartbeat, Listing, Name, Slot, Stamp }
import ./silence { Census, Trust, Uptime }
import ./subset { Caller, Subset }

// README.md explains each of these.
pub type Refusal = outdated | drained

pub data Answer { is_stale: Bool, offers: Subset }

// The latest heartbeat in a slot.
data Pulse { stamp: Stamp, heard: Uptime }

pub type Directory {
  // A lookup reads only these, and a repeated heartbeat leaves them alone.
  listings: Map<Name, Map<Address, Listing>> = Map(),
  pulses: Map<Slot, Pulse> = Map(),
  trust: Trust = Trust.at_start(),

  // For each slot, the latest times in its drains. No instance that had started by then is listed.
  drains: Map<Slot, Stamp> = Map(),
  accepted_drains: ProofOnly<List<Drain>> = proof_only([]),
}
  claim every slot: Slot { (@listing_in(slot) is not none) == @pulses.has(slot) }
  claim every drain in @accepted_drains { @remembers(drain) and @honors(drain) }

spec fn Directory.listing_in(self, slot: Slot) -> Listing? {
  (try @listings.get(slot.service)).get(slot.address)
}

spec fn Directory.remembers(self, drain: Drain) -> Bool {
  @drains.get(drain.slot) is some(kept) and kept.started >= drain.stamp.started
}

// Whether the drain's slot is empty, or is held by an instance that started later.
spec fn Directory.honors(self, drain: Drain) -> Bool {
  pulse = @pulses.get(drain.slot) else return true
  pulse.stamp.started > drain.stamp.started
}

spec fn Directory.is_silent(self, slot: Slot, now: Uptime) -> Bool {
  @pulses.get(slot) is some(pulse) and now - pulse.heard >= 10s
}

pub fn Directory.new() -> Directory { Directory {} }

// Lists an instance, or renews it.
pub fn Directory.hear(edit self, heartbeat: Heartbeat, now: Uptime) fails Refusal {
  claim if succeeds {
    @listing_in(heartbeat.slot) == heartbeat.listing and @pulses[heartbeat.slot].heard == now
  }

  claim every other: Slot {
    other == heartbeat.slot or @listing_in(other) == (old self).listing_in(other)
  }

  claim @accepted_drains == old @accepted_drains

  // A heartbeat that has no news changes nobody's subset.
  claim if fails or (old self).listing_in(heartbeat.slot) == heartbeat.listing {
    identical(@listings, old @listings)
  }

  Heartbeat { slot, stamp, listing } = heartbeat
  if @drains.get(slot) is some(drain) and stamp.started <= drain.started { fail :drained }
  if @pulses.get(slot) is some(pulse) and is_older(stamp, pulse.stamp) { fail :outdated }

  @pulses[slot] = Pulse { stamp, heard: now }
  if @listings.get(slot.service)?.get(slot.address) != listing {
    @listings.get_or_insert(slot.service, Map()).put(slot.address, listing)
  }
}

fn is_older(stamp: Stamp, other: Stamp) -> Bool {
  (stamp.started, stamp.sent) < (other.started, other.sent)
}

// Stops offering an instance, and any that held its slot before it. It needn't be listed, since a
// drain can overtake its instance's first heartbeat. Returns the drain to save, which stands for
// this one and the slot's earlier ones.
pub fn Directory.drain(edit self, drain: Drain) -> Drain {
  claim result.slot == drain.slot and @drains.get(drain.slot) == result.stamp
  claim @accepted_drains == old @accepted_drains + [drain]
  claim every other: Slot {
    other == drain.slot or @listing_in(other) == (old self).listing_in(other)
  }

  // A late drain doesn't remove the instance that has taken over the slot.
  claim if (old self).honors(drain) { identical(@listings, old @listings) }

  Drain { slot, stamp } = drain
  if @pulses.get(slot) is some(pulse) and pulse.stamp.started <= stamp.started { @unlist(slot) }

  kept = @drains.get(slot) else stamp
  @drains[slot] = Stamp {
    started: max(kept.started, stamp.started),
    sent: max(kept.sent, stamp.sent),
  }

  @accepted_drains = proof_only(@accepted_drains + [drain])
  Drain { slot, stamp: @drains[slot] }
}

// Drops the instances that have fallen silent, unless most have. Call this about once a second.
pub fn Directory.review(edit self, now: Uptime) {
  spec quiet = old @pulses.count((_, pulse) => now - pulse.heard >= 5s)
  spec is_mass_silence = 2 * quiet > old @pulses.size
  spec has_doubted_long = old @trust is :doubting(since, _) and now - since >= 10m
  spec is_settling = old @trust is :doubting(_, until) and now < until

  claim (@trust is :doubting(_, _))
    == if is_mass_silence { quiet == old @pulses.size or not has_doubted_long } else { is_settling }

  // In doubt, the last known list is kept. Otherwise exactly the silent instances are dropped.
  claim if @trust is :doubting(_, _) or not any slot: Slot { (old self).is_silent(slot, now) } {
    identical(@listings, old @listings)
  }

  claim if @trust is :trusting {
    every slot: Slot {
      @listing_in(slot)
        == if (old self).is_silent(slot, now) { none } else { (old self).listing_in(slot) }
    }
  }

  claim @accepted_drains == old @accepted_drains

  census = Census {
    listed: @pulses.size,
    quiet: @pulses.count((_, pulse) => silence.is_quiet(pulse.heard, now)),
  }

  @trust = @trust.after(census, now)
  if @trust is :doubting(_, _) { return }

  expired = @pulses.filter((_, pulse) => silence.has_expired(pulse.heard, now)).keys()
  for at, slot in expired {
    invariant every each: Slot {
      @listing_in(each) == if expired[..at].has(each) { none } else { (old self).listing_in(each) }
    }

    invariant if at == 0 { identical(@listings, old @listings) }

    @unlist(slot)
  }
}

fn Directory.unlist(edit self, slot: Slot) {
  @pulses.swap_remove(slot)
  edit service = @listings.get(slot.service) else return
  service.swap_remove(slot.address)
  if service.is_empty() { @listings.swap_remove(slot.service) }
}

pub fn Directory.find(self, service: Name, caller: Caller) -> Answer {
  claim result.is_stale == (@trust is :doubting(_, _))
  claim if @listings.get(service) is some(listings) {
    result.offers == subset.choose(listings, caller)
  } else {
    result.offers.is_empty()
  }

  // An instance that has drained is never offered.
  claim every offer in result.offers {
    every drain in @accepted_drains {
      if drain.slot == (Slot { service, address: offer.address }) {
        @pulses.has(drain.slot) and @honors(drain)
      }
    }
  }

  Answer {
    is_stale: @trust is :doubting(_, _),
    offers: if @listings.get(service) is some(listings) {
      subset.choose(listings, caller)
    } else {
      []
    },
  }
}
