// The instances that are listed, and the rules for changing that list.
must not panic

import ./instance { Address, Drain, Heartbeat, Listing, Name, Slot, Stamp, UnixMs }
import ./silence { Census, Trust, Uptime }
import ./subset { Caller, Subset }

// A drain is kept for much longer than the clocks may differ. By the time that it's forgotten, any
// heartbeat from before it is refused for its date.
const max_clock_skew = 1h
const drain_retention = 12h

// README.md explains each of these.
pub type Refusal = clock | drained | outdated | full

// A listed instance can always drain, so `drains` may be passed by as many as `instances`.
pub data Limits {
  instances: Size = 100_000,
  instances_per_service: Size = 10_000,
  drains: Size = 500_000,
}

// Silence is measured in uptime, and `date` is only compared with the instances' clocks.
pub data Now { uptime: Uptime, date: Moment }

pub data Answer { is_stale: Bool, offers: Subset }

// The latest heartbeat in a slot.
data Pulse { stamp: Stamp, heard: Uptime }

// The latest instance to drain in a slot, and when it or a predecessor was last heard.
data Tombstone { started: UnixMs, heard: Uptime }

pub type Directory {
  limits: Limits,

  // A subset depends only on these, and a repeated heartbeat leaves them alone.
  listings: Map<Name, Map<Address, Listing>> = Map(),
  pulses: Map<Slot, Pulse> = Map(),
  trust: Trust = Trust.at_start(),
  last_turned_away: Uptime? = none,  // when a heartbeat was last refused for lack of room
  tombstones: Map<Slot, Tombstone> = Map(),

  // Every drain that has been accepted and not yet forgotten.
  drains: ProofOnly<List<Drain>> = proof_only([]),
}
  claim every slot: Slot { (@listing_in(slot) is not none) == @pulses.has(slot) }
  claim every drain in @drains { @remembers(drain) and @honors(drain) }

spec fn Directory.listing_in(self, slot: Slot) -> Listing? {
  (try @listings.get(slot.service)).get(slot.address)
}

spec fn Directory.remembers(self, drain: Drain) -> Bool {
  @tombstones.get(drain.slot) is some(tombstone) and tombstone.started >= drain.started
}

// Whether the drain's slot is empty, or is held by an instance that started later.
spec fn Directory.honors(self, drain: Drain) -> Bool {
  pulse = @pulses.get(drain.slot) else return true
  pulse.stamp.started > drain.started
}

spec fn Directory.is_silent(self, slot: Slot, now: Uptime) -> Bool {
  @pulses.get(slot) is some(pulse) and now - pulse.heard >= 10s
}

pub fn Directory.new(limits: Limits = Limits {}) -> Directory { Directory { limits } }

// ## Heartbeats

// Lists an instance, or renews it.
pub fn Directory.hear(edit self, heartbeat: Heartbeat, now: Now) fails Refusal {
  spec is_timely = (heartbeat.stamp.sent - now.date.ms()).abs() <= 3_600_000
  spec has_drained =
    (old self).remembers(Drain { slot: heartbeat.slot, started: heartbeat.stamp.started })
  spec is_outdated =
    old @pulses.get(heartbeat.slot) is some(pulse) and is_older(heartbeat.stamp, pulse.stamp)

  claim succeeds
    == (is_timely
      and not has_drained
      and not is_outdated
      and (old self).has_room_for(heartbeat.slot))
  claim if succeeds {
    @listing_in(heartbeat.slot) == heartbeat.listing
      and @pulses[heartbeat.slot] == (Pulse { stamp: heartbeat.stamp, heard: now.uptime })
  }

  claim every other: Slot {
    other == heartbeat.slot or @listing_in(other) == (old self).listing_in(other)
  }

  claim @drains == old @drains

  // An instance that goes on sending heartbeats doesn't outlast its drain.
  claim if has_drained { @tombstones[heartbeat.slot].heard == now.uptime }

  // A heartbeat that has no news changes nobody's subset.
  claim if fails or (old self).listing_in(heartbeat.slot) == heartbeat.listing {
    identical(@listings, old @listings)
  }

  Heartbeat { slot, stamp, listing } = heartbeat
  if edit @tombstones.get(slot) is some(tombstone) and stamp.started <= tombstone.started {
    tombstone.heard = now.uptime
    fail :drained
  }

  if (stamp.sent - now.date.ms()).abs() > max_clock_skew.ms() { fail :clock }
  if @pulses.get(slot) is some(pulse) and is_older(stamp, pulse.stamp) { fail :outdated }
  if not @has_room_for(slot) {
    @last_turned_away = now.uptime
    fail :full
  }

  @pulses[slot] = Pulse { stamp, heard: now.uptime }
  if @listings.get(slot.service)?.get(slot.address) != listing {
    @listings.get_or_insert(slot.service, Map()).put(slot.address, listing)
  }
}

fn Directory.has_room_for(self, slot: Slot) -> Bool {
  if @pulses.has(slot) { return true }
  @pulses.size < @limits.instances
    and (@listings.get(slot.service)?.size else 0) < @limits.instances_per_service
    and @tombstones.size < @limits.drains
}

fn is_older(stamp: Stamp, other: Stamp) -> Bool {
  (stamp.started, stamp.sent) < (other.started, other.sent)
}

// ## Drains

// Stops offering an instance, and any that held its slot before it. It needn't be listed, since a
// drain can overtake its instance's first heartbeat. Returns the drain to save, which stands for
// this one and the slot's earlier ones.
pub fn Directory.drain(edit self, drain: Drain, now: Now) -> Drain fails Refusal {
  // A listed instance can always drain.
  claim if old @pulses.get(drain.slot)?.stamp.started == drain.started { succeeds }

  claim if fails { identical(self, old self) }
  claim if succeeds {
    @drains == old @drains + [drain]
      and result.slot == drain.slot
      and @tombstones[drain.slot] == (Tombstone { started: result.started, heard: now.uptime })
  }

  claim every other: Slot {
    other == drain.slot or @listing_in(other) == (old self).listing_in(other)
  }

  // A late drain doesn't remove the instance that has taken over the slot.
  claim if (old self).honors(drain) { identical(@listings, old @listings) }

  // A drain from the future would shut its slot to the instances that have yet to start.
  is_listed = @pulses.get(drain.slot)?.stamp.started == drain.started
  if not is_listed and drain.started - now.date.ms() > max_clock_skew.ms() { fail :clock }

  is_known = @pulses.has(drain.slot) or @tombstones.has(drain.slot)
  if not is_known and @tombstones.size >= @limits.drains { fail :full }

  @bury(drain, now.uptime)
}

// Takes up a drain that was saved before a restart.
pub fn Directory.restore(edit self, drain: Drain) {
  claim @drains == old @drains + [drain]

  _ = @bury(drain, 0s)
}

fn Directory.bury(edit self, drain: Drain, now: Uptime) -> Drain {
  Drain { slot, started } = drain
  if @pulses.get(slot) is some(pulse) and pulse.stamp.started <= started { @unlist(slot) }

  latest = max(started, @tombstones.get(slot)?.started else started)
  @tombstones[slot] = Tombstone { started: latest, heard: now }
  @drains = proof_only(@drains + [drain])
  Drain { slot, started: latest }
}

// Forgets up to `limit` drains whose instances are long gone, and returns their slots.
pub fn Directory.forget_drains(edit self, now: Uptime, limit: Size) -> List<Slot> {
  claim every slot in result {
    old @tombstones.has(slot) and now - old @tombstones[slot].heard >= 12h
  }

  claim every drain in old @drains { @drains.has(drain) or result.has(drain.slot) }
  claim identical(@listings, old @listings)

  var slots = @tombstones.filter((_, tombstone) => now - tombstone.heard >= drain_retention).keys()
  slots.truncate(limit)
  @drains = proof_only(@drains.filter(drain => not slots.has(drain.slot)))
  for slot in slots { @tombstones.swap_remove(slot) }

  slots
}

// ## Silence

// Drops the instances that have fallen silent, unless most have. Call this about once a second.
pub fn Directory.review(edit self, now: Uptime) {
  spec quiet = old @pulses.count((_, pulse) => now - pulse.heard >= 5s)
  spec is_mass_silence = 2 * quiet > old @pulses.size
  spec is_anyone_heard =
    quiet < old @pulses.size or (old @last_turned_away is some(at) and now - at < 5s)
  spec has_doubted_long = old @trust is :doubting(since, _) and now - since >= 10m
  spec is_settling = old @trust is :doubting(_, until) and now < until

  claim (@trust is :doubting(_, _))
    == if is_mass_silence { not (is_anyone_heard and has_doubted_long) } else { is_settling }

  // In doubt, the last known list is kept. Otherwise exactly the silent instances are dropped.
  claim if @trust is :doubting(_, _) or not any slot: Slot { (old self).is_silent(slot, now) } {
    identical(@listings, old @listings)
  }

  claim if @trust is :trusting {
    every slot: Slot {
      @listing_in(slot)
        == if (old self).is_silent(slot, now) { none } else { (old self).listing_in(slot) }
    }
  }

  claim @drains == old @drains

  census = Census {
    listed: @pulses.size,
    quiet: @pulses.count((_, pulse) => silence.is_quiet(pulse.heard, now)),
    is_newcomer_heard: @last_turned_away is some(at) and not silence.is_quiet(at, now),
  }

  @trust = @trust.after(census, now)
  if @trust is :doubting(_, _) { return }

  expired = @pulses.filter((_, pulse) => silence.has_expired(pulse.heard, now)).keys()
  for at, slot in expired {
    invariant every each: Slot {
      @listing_in(each) == if expired[..at].has(each) { none } else { (old self).listing_in(each) }
    }

    invariant if at == 0 { identical(@listings, old @listings) }

    @unlist(slot)
  }
}

fn Directory.unlist(edit self, slot: Slot) {
  @pulses.swap_remove(slot)
  edit service = @listings.get(slot.service) else return
  service.swap_remove(slot.address)
  if service.is_empty() { @listings.swap_remove(slot.service) }
}

// ## Lookups

pub fn Directory.find(self, service: Name, caller: Caller) -> Answer {
  claim result.is_stale == (@trust is :doubting(_, _))
  claim if @listings.get(service) is some(listings) {
    result.offers == subset.choose(listings, caller)
  } else {
    result.offers.is_empty()
  }

  // An instance that has drained is never offered.
  claim every offer in result.offers {
    every drain in @drains {
      if drain.slot == (Slot { service, address: offer.address }) {
        @pulses.has(drain.slot) and @honors(drain)
      }
    }
  }

  Answer {
    is_stale: @trust is :doubting(_, _),
    offers: if @listings.get(service) is some(listings) {
      subset.choose(listings, caller)
    } else {
      []
    },
  }
}
