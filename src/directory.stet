// The instances that are listed, and the rules for changing that list.
must not panic

part directory_runs

import ./instance {
  Address, Drain, Heartbeat, Listed, Listing, Name, Record, Slot, Stamp, UnixMs, Zone,
}
import ./paging { Page, Row }
import ./protocol { Tag }
import ./silence { Census, Trust, Uptime }
import ./subset { Caller, Subset }
import ./zones { Order, Zones }

// A drain is kept for much longer than the clocks may differ. By the time that it's forgotten, any
// heartbeat from before it is refused for its date.
const max_clock_skew = 1h
const drain_retention = 12h

// A late copy of an operator's request mustn't end a doubt about some later silence.
const max_gone_skew = 5s

// This is well under the 10 seconds of silence that a takeover needs, so a heartbeat from before
// that silence is too late for one.
const max_takeover_skew = 5s

// README.md explains each of these.
pub type Refusal = clock | drained | outdated | full

// Instances and drains share one limit. So a listed instance always has room to drain, and the
// drains that a restart keeps leave room for the list, even if that has to be heard again.
pub data Limits {
  instances: Size = 100_000,
  instances_per_service: Size = 10_000,
  instances_and_drains: Size = 600_000,
  zones: Size = 1000,
}

// Silence is measured in uptime, and `date` is only compared with the instances' clocks.
pub data Now { uptime: Uptime, date: Moment }

// Whether a request's date is at most `skew` from the directory's, either way.
fn Now.is_within(self, skew: Duration, sent: UnixMs) -> Bool {
  (sent - @date.ms()).abs() <= skew.ms()
}

pub type Answer { pub readonly is_stale: Bool, pub readonly offers: Subset }
  claim protocol.fits(@offers)

// The latest heartbeat in a slot.
data Pulse { stamp: Stamp, heard: Uptime }

// The latest instance to drain in a slot, and when it or a predecessor was last heard.
data Tombstone { started: UnixMs, heard: Uptime }

pub type Directory {
  limits: Limits,

  // A subset depends only on these, and a repeated heartbeat leaves them alone.
  listings: Map<Name, Map<Address, Listing>> = Map(),
  pub readonly zones: Zones = Zones.new(),

  pulses: Map<Slot, Pulse> = Map(),
  trust: Trust = Trust.at_start(),
  has_heard: Bool = false,           // whether a heartbeat has been accepted since the start
  last_turned_away: Uptime? = none,  // when a heartbeat was last refused for lack of room
  tombstones: Map<Slot, Tombstone> = Map(),

  // Every drain that has been accepted and not yet forgotten.
  drains: ProofOnly<List<Drain>> = proof_only([]),
}
  claim every slot: Slot { (@listing_in(slot) is not none) == @pulses.has(slot) }
  claim every drain in @drains { @remembers(drain) and @honors(drain) }
  claim every slot, tombstone in @tombstones { @honors(Drain { slot, started: tombstone.started }) }

spec fn Directory.listing_in(self, slot: Slot) -> Listing? {
  (try @listings.get(slot.service)).get(slot.address)
}

spec fn Directory.remembers(self, drain: Drain) -> Bool {
  @tombstones.get(drain.slot) is some(tombstone) and tombstone.started >= drain.started
}

// Whether the drain's slot is empty, or is held by an instance that started later.
spec fn Directory.honors(self, drain: Drain) -> Bool {
  pulse = @pulses.get(drain.slot) else return true
  pulse.stamp.started > drain.started
}

spec fn Directory.is_silent(self, slot: Slot, now: Uptime) -> Bool {
  @pulses.get(slot) is some(pulse) and now - pulse.heard >= 10s
}

// Whether the other slots' listings, heartbeats and drains are all as they were, with their times.
spec fn Directory.differs_only_in(self, slot: Slot, before: Directory) -> Bool {
  every other: Slot {
    other == slot
      or (@listing_in(other) == before.listing_in(other)
        and @pulses.get(other) == before.pulses.get(other)
        and @tombstones.get(other) == before.tombstones.get(other))
  }
}

pub fn Directory.new(limits: Limits = Limits {}) -> Directory {
  claim result.pulses.is_empty() and result.tombstones.is_empty() and result.limits == limits
  claim result.trust == :doubting(0s, 5s) and result.last_turned_away is none
  claim not result.has_heard and result.zones.orders.is_empty()

  Directory { limits }
}

// ## Heartbeats

// Lists an instance, or renews it. Returns true if that has changed the slot's record.
pub fn Directory.hear(edit self, heartbeat: Heartbeat, now: Now) -> Bool fails Refusal {
  spec is_timely = (heartbeat.stamp.sent - now.date.ms()).abs() <= 3_600_000
  spec has_drained =
    (old self).remembers(Drain { slot: heartbeat.slot, started: heartbeat.stamp.started })
  spec is_takeover = (old self).is_silent(heartbeat.slot, now.uptime)
    and (heartbeat.stamp.sent - now.date.ms()).abs() <= 5000
  spec is_outdated = old @pulses.get(heartbeat.slot)?.stamp is some(latest)
    and not is_takeover
    and (heartbeat.stamp.started < latest.started
      or (heartbeat.stamp.started == latest.started and heartbeat.stamp.sent < latest.sent))
  spec is_full = old @pulses.size >= old @limits.instances
    or (old @listings.get(heartbeat.slot.service)?.size else 0) >= old @limits.instances_per_service
    or old @pulses.size + old @tombstones.size >= old @limits.instances_and_drains
  spec is_turned_away =
    is_timely and not has_drained and is_full and not old @pulses.has(heartbeat.slot)

  claim succeeds == (is_timely and not has_drained and not is_outdated and not is_turned_away)
  claim if succeeds {
    @listing_in(heartbeat.slot) == heartbeat.listing
      and @pulses[heartbeat.slot] == (Pulse { stamp: heartbeat.stamp, heard: now.uptime })
  }

  // A heartbeat renews no other slot, and a refused one doesn't renew its own.
  claim @differs_only_in(heartbeat.slot, old self)
  claim if fails { identical(@pulses, old @pulses) }

  // So a heartbeat with news is saved, and one without isn't.
  claim if succeeds {
    result == (@record_of(heartbeat.slot) != (old self).record_of(heartbeat.slot))
  }

  // Once one heartbeat has been accepted, only a check decides whether the list is stale.
  claim @has_heard == (succeeds or old @has_heard)
  claim @trust == old @trust and @limits == old @limits and @drains == old @drains
  claim @last_turned_away == if is_turned_away { now.uptime } else { old @last_turned_away }

  // An instance that goes on sending heartbeats doesn't outlast its drain.
  claim if has_drained {
    @tombstones[heartbeat.slot]
      == (Tombstone { ..old @tombstones[heartbeat.slot], heard: now.uptime })
  } else {
    identical(@tombstones, old @tombstones)
  }

  // A heartbeat that has no news changes nobody's subset.
  claim if fails or (old self).listing_in(heartbeat.slot) == heartbeat.listing {
    identical(@listings, old @listings)
  }

  Heartbeat { slot, stamp, listing } = heartbeat
  if edit @tombstones.get(slot) is some(tombstone) and stamp.started <= tombstone.started {
    tombstone.heard = now.uptime
    fail :drained
  }

  if not now.is_within(max_clock_skew, stamp.sent) { fail :clock }
  if @pulses.get(slot) is some(pulse) and pulse.outdates(stamp, now) { fail :outdated }
  if not @has_room_for(slot) {
    @last_turned_away = now.uptime
    fail :full
  }

  @has_heard = true
  @list(slot, Pulse { stamp, heard: now.uptime }, listing)
}

// Returns true if the slot now has another instance or another listing.
fn Directory.list(edit self, slot: Slot, pulse: Pulse, listing: Listing) -> Bool {
  proved require not @remembers(Drain { slot, started: pulse.stamp.started })

  is_same_instance = @pulses.get(slot)?.stamp.started == pulse.stamp.started
  @pulses[slot] = pulse
  if @listings.get(slot.service)?.get(slot.address) == listing { return not is_same_instance }
  @listings.get_or_insert(slot.service, Map()).put(slot.address, listing)
  true
}

fn Directory.has_room_for(self, slot: Slot) -> Bool {
  if @pulses.has(slot) { return true }
  @pulses.size < @limits.instances
    and (@listings.get(slot.service)?.size else 0) < @limits.instances_per_service
    and @has_spare_room()
}

fn Directory.has_spare_room(self) -> Bool {
  @pulses.size + @tombstones.size < @limits.instances_and_drains
}

// A stale list keeps a dead instance, whose clock may have been ahead. So one that has fallen
// silent gives way to any heartbeat that has just been sent.
fn Pulse.outdates(self, stamp: Stamp, now: Now) -> Bool {
  is_just_sent = now.is_within(max_takeover_skew, stamp.sent)
  if is_just_sent and silence.has_expired(@heard, now.uptime) { return false }
  (stamp.started, stamp.sent) < (@stamp.started, @stamp.sent)
}

// ## Drains

// Stops offering an instance, and any that held its slot before it. It needn't be listed, since a
// drain can overtake its instance's first heartbeat.
pub fn Directory.drain(edit self, drain: Drain, now: Now) fails Refusal {
  spec is_too_early = drain.started - now.date.ms() > 3_600_000
  spec has_room = old @pulses.size + old @tombstones.size < old @limits.instances_and_drains
    or old @tombstones.has(drain.slot)
    or not (old self).honors(drain)

  // A listed instance can always drain.
  claim succeeds
    == (old @pulses.get(drain.slot)?.stamp.started == drain.started
      or (has_room and not is_too_early))

  claim if fails { identical(self, old self) }
  claim if succeeds { @has_buried(drain, now.uptime, old self) }

  // A drain from the future would shut its slot to the instances that have yet to start.
  is_from_future = drain.started - now.date.ms() > max_clock_skew.ms()
  if is_from_future and not @is_listed(drain) { fail :clock }

  // A drain needs no more room if it takes the place of an instance or of an earlier drain.
  if not (@ends_listing(drain) or @tombstones.has(drain.slot) or @has_spare_room()) { fail :full }

  @bury(drain, now.uptime)
}

// Whether the drain's own instance is listed.
pub fn Directory.is_listed(self, drain: Drain) -> Bool {
  @pulses.get(drain.slot)?.stamp.started == drain.started
}

// Whether the drain's own instance is listed, or one that held its slot before it.
fn Directory.ends_listing(self, drain: Drain) -> Bool {
  @pulses.get(drain.slot) is some(pulse) and pulse.stamp.started <= drain.started
}

// All that an accepted drain does. It renews nobody, and doesn't change whether the list is stale.
spec fn Directory.has_buried(self, drain: Drain, now: Uptime, before: Directory) -> Bool {
  latest = max(drain.started, before.tombstones.get(drain.slot)?.started else 0)

  // A late drain doesn't remove the instance that has taken over the slot.
  is_slot_right = if before.honors(drain) {
    identical(@listings, before.listings) and identical(@pulses, before.pulses)
  } else {
    not @pulses.has(drain.slot)
  }

  is_slot_right
    and @drains == before.drains + [drain]
    and @tombstones.get(drain.slot) == (Tombstone { started: latest, heard: now })
    and @differs_only_in(drain.slot, before)
    and (@trust, @has_heard, @last_turned_away, @limits)
      == (before.trust, before.has_heard, before.last_turned_away, before.limits)
}

fn Directory.bury(edit self, drain: Drain, now: Uptime) {
  Drain { slot, started } = drain
  if @ends_listing(drain) { @unlist(slot) }

  latest = max(started, @tombstones.get(slot)?.started else started)
  @tombstones[slot] = Tombstone { started: latest, heard: now }
  @drains = proof_only(@drains + [drain])
}

// Forgets up to `limit` drains whose instances are long gone, and returns their slots.
pub fn Directory.forget_drains(edit self, now: Uptime, limit: Size) -> List<Slot> {
  claim every slot in result {
    old @tombstones.has(slot) and now - old @tombstones[slot].heard >= 12h
  }

  claim every drain in old @drains { @drains.has(drain) or result.has(drain.slot) }
  claim every slot: Slot {
    @tombstones.get(slot) == if result.has(slot) { none } else { old @tombstones.get(slot) }
  }

  claim result.size
    == min(limit, old @tombstones.count((_, tombstone) => now - tombstone.heard >= 12h))
  claim identical(@listings, old @listings) and identical(@pulses, old @pulses)
  claim (@trust, @last_turned_away, @limits) == old (@trust, @last_turned_away, @limits)
  claim @has_heard == old @has_heard

  // After a restart every drain comes due at once, so only those that go now are copied.
  var slots = List<Slot>()
  for slot, tombstone in @tombstones {
    if slots.size == limit { break }
    if now - tombstone.heard >= drain_retention { slots.push(slot) }
  }

  @drains = proof_only(@drains.filter(drain => not slots.has(drain.slot)))
  for slot in slots { @tombstones.swap_remove(slot) }

  slots
}

// ## Silence

// Drops the instances that have fallen silent, unless most have, and returns their slots. Call this
// about once a second.
pub fn Directory.check_silence(edit self, now: Uptime) -> List<Slot> {
  spec quiet = old @pulses.count((_, pulse) => now - pulse.heard >= 5s)
  spec is_mass_silence =
    2 * quiet > old @pulses.size or (old @pulses.is_empty() and old @trust is :doubting(_, _))
  spec is_anyone_heard =
    quiet < old @pulses.size or (quiet > 0 and old @last_turned_away is some(at) and now - at < 5s)
  spec overdue = old @pulses.count((_, pulse) => now - pulse.heard >= 10s)
  spec is_old_news = is_anyone_heard and 2 * (quiet - overdue) <= old @pulses.size - overdue
  spec has_doubted_long = old @trust is :doubting(since, _) and now - since >= 10m
  spec is_settling = old @trust is :doubting(_, until) and now < until

  claim (@trust is :doubting(_, _))
    == if is_mass_silence { not (is_old_news and has_doubted_long) } else { is_settling }

  // Doubt lasts for 5 seconds after a mass silence. Its 10 minutes start again if nobody is heard,
  // or if most of those heard in the last 10 seconds have fallen quiet.
  claim if @trust is :doubting(since, until) {
    if is_mass_silence {
      until == now + 5s
        and since == if is_old_news and old @trust is :doubting(began, _) { began } else { now }
    } else {
      @trust == old @trust
    }
  }

  // In doubt, the last known list is kept. Otherwise exactly the silent instances are dropped.
  claim if @trust is :doubting(_, _) or not any slot: Slot { (old self).is_silent(slot, now) } {
    identical(@listings, old @listings)
  }

  claim if @trust is :trusting {
    every slot: Slot {
      @listing_in(slot)
        == if (old self).is_silent(slot, now) { none } else { (old self).listing_in(slot) }
    }
  }

  claim every slot: Slot {
    result.has(slot) == (old @pulses.has(slot) and not @pulses.has(slot))
  }

  // A check renews nobody.
  claim every slot, pulse in @pulses { old @pulses.get(slot) == pulse }
  claim if @trust is :doubting(_, _) { identical(@pulses, old @pulses) }
  claim @drains == old @drains and identical(@tombstones, old @tombstones)
  claim @last_turned_away == old @last_turned_away and @limits == old @limits
  claim @has_heard == old @has_heard

  census = Census {
    listed: @pulses.size,
    quiet: @pulses.count((_, pulse) => silence.is_quiet(pulse.heard, now)),
    expired: @pulses.count((_, pulse) => silence.has_expired(pulse.heard, now)),
    is_newcomer_heard: @last_turned_away is some(at) and not silence.is_quiet(at, now),
  }

  @trust = @trust.after(census, now)
  if @trust is :doubting(_, _) { return [] }

  expired = @pulses.filter((_, pulse) => silence.has_expired(pulse.heard, now)).keys()
  for at, slot in expired {
    invariant every each: Slot {
      @listing_in(each) == if expired[..at].has(each) { none } else { (old self).listing_in(each) }
    }

    invariant if at == 0 { identical(@listings, old @listings) }

    @unlist(slot)
  }

  expired
}

// Drops a service's silent instances on an operator's word, even during a doubt, and returns their
// slots.
pub fn Directory.believe_silence(edit self, service: Name, sent: UnixMs, now: Now) -> List<Slot>
    fails Refusal {
  claim succeeds == ((sent - now.date.ms()).abs() <= 5000)
  claim if fails { identical(self, old self) }
  claim if succeeds {
    every slot: Slot {
      result.has(slot) == (slot.service == service and (old self).is_silent(slot, now.uptime))
    }
  }

  claim if succeeds {
    every slot: Slot {
      @pulses.get(slot) == (if result.has(slot) { none } else { old @pulses.get(slot) })
        and @listing_in(slot) == if result.has(slot) { none } else { (old self).listing_in(slot) }
    }
  }

  claim if succeeds { result.size == old @pulses.size - @pulses.size }

  // It's still the next check that decides whether the list is stale.
  claim (@trust, @has_heard, @last_turned_away) == old (@trust, @has_heard, @last_turned_away)
  claim @drains == old @drains and identical(@tombstones, old @tombstones)

  if not now.is_within(max_gone_skew, sent) { fail :clock }
  listings = @listings.get(service) else return []
  expired = listings
    .map((address, _) => Slot { service, address })
    .filter(slot => silence.has_expired(@pulses[slot].heard, now.uptime))
  for slot in expired { @unlist(slot) }

  expired
}

fn Directory.unlist(edit self, slot: Slot) {
  @pulses.swap_remove(slot)
  edit service = @listings.get(slot.service) else return
  service.swap_remove(slot.address)
  if service.is_empty() { @listings.swap_remove(slot.service) }
}

// ## Zones

// Closes or opens a zone, for all services.
pub fn Directory.steer(edit self, zone: Zone, order: Order, now: Now) fails Refusal {
  spec is_timely = (order.sent - now.date.ms()).abs() <= 3_600_000
  spec is_outdated = old @zones.orders.get(zone) is some(latest)
    and (order.sent < latest.sent
      or (order.sent == latest.sent and latest.closes and not order.closes))
  spec has_room = old @zones.orders.has(zone) or old @zones.orders.size < old @limits.zones

  claim succeeds == (is_timely and not is_outdated and has_room)
  claim every each: Zone {
    @zones.orders.get(each)
      == if succeeds and each == zone { order } else { old @zones.orders.get(each) }
  }

  // The zone's instances stay listed, and it renews none of them.
  claim identical(self, Directory { ..old self, zones: @zones })

  if not now.is_within(max_clock_skew, order.sent) { fail :clock }
  match @zones.orders.get(zone) {
    some(latest) => if order.loses_to(latest) { fail :outdated }
    none => if @zones.orders.size >= @limits.zones { fail :full }
  }

  @zones.put(zone, order, now.uptime)
}

// Returns true if any zone was forgotten.
pub fn Directory.forget_openings(edit self, now: Uptime) -> Bool { @zones.forget_openings(now) }

// ## Saving

pub fn Directory.record_of(self, slot: Slot) -> Record {
  claim result.listed?.started == @pulses.get(slot)?.stamp.started
  claim result.listed?.listing == @listing_in(slot)
  claim result.drained == @tombstones.get(slot)?.started

  Record { listed: @listed_in(slot), drained: @tombstones.get(slot)?.started }
}

pub fn Directory.is_vacant(self, slot: Slot) -> Bool {
  not @pulses.has(slot) and not @tombstones.has(slot)
}

fn Directory.listed_in(self, slot: Slot) -> Listed? {
  pulse = try @pulses.get(slot)
  pulse.listed_with(try @listings.get(slot.service)?.get(slot.address))
}

// Joins the two halves of what's known of a listed instance.
fn Pulse.listed_with(self, take listing: Listing) -> Listed {
  Listed { started: @stamp.started, listing }
}

// ## Restoring
// These take up what was saved before a restart. Its silence or its 12 hours count from the start.

pub fn Directory.restore_drain(edit self, drain: Drain) {
  claim @has_buried(drain, 0s, old self)

  @bury(drain, 0s)
}

pub fn Directory.restore_order(edit self, zone: Zone, order: Order) { @zones.put(zone, order, 0s) }

// The instance had room when it was listed, so it isn't asked for room again.
pub fn Directory.restore_instance(edit self, slot: Slot, listed: Listed) {
  claim if (old self).remembers(Drain { slot, started: listed.started }) {
    identical(self, old self)
  } else {
    @listing_in(slot) == listed.listing
      and @pulses[slot] == (Pulse { stamp: Stamp { started: listed.started, sent: 0 }, heard: 0s })
  }

  claim @differs_only_in(slot, old self) and identical(@tombstones, old @tombstones)
  claim @trust == old @trust and @has_heard == old @has_heard

  Listed { started, listing } = listed
  if @tombstones.get(slot) is some(tombstone) and started <= tombstone.started { return }
  _ = @list(slot, Pulse { stamp: Stamp { started, sent: 0 }, heard: 0s }, listing)
}

// ## Lookups

pub fn Directory.find(self, service: Name, caller: Caller) -> Answer {
  claim result.is_stale == (@trust is :doubting(_, _) or not @has_heard)
  claim if @listings.get(service) is some(listings) {
    result.offers == subset.choose(listings, @zones.closed, caller)
  } else {
    result.offers.is_empty()
  }

  // An instance that has drained is never offered.
  claim every offer in result.offers {
    every drain in @drains {
      if drain.slot == (Slot { service, address: offer.address }) {
        @pulses.has(drain.slot) and @honors(drain)
      }
    }
  }

  Answer {
    is_stale: @is_stale(),
    offers: if @listings.get(service) is some(listings) {
      subset.choose(listings, @zones.closed, caller)
    } else {
      []
    },
  }
}

// Newcomers that a restored list has no room for can end a doubt before any is accepted.
fn Directory.is_stale(self) -> Bool { @trust is :doubting(_, _) or not @has_heard }

// ## Pages

pub fn Directory.services_page(self, after: Name?, now: Uptime) -> Page {
  services = paging.next_keys(@listings, after)

  // One pass over all the pulses is quicker than looking up those of a few large services.
  var quiet = Map.of(services, service => (copy service, 0))
  for slot, pulse in @pulses {
    if silence.is_quiet(pulse.heard, now) and edit quiet.get(slot.service) is some(count) {
      count += 1
    }
  }

  rows = services.map(service => Row.service(service, @listings[service].size, quiet[service]))
  Page { is_stale: @is_stale(), rows }
}

pub fn Directory.instances_page(self, service: Name, after: Address?, now: Uptime) -> Page {
  claim result.is_stale == @is_stale()
  claim every row in result.rows {
    row is :instance(address, listed, silence)
      and @record_of(Slot { service, address }).listed == listed
      and silence == now - @pulses[Slot { service, address }].heard
  }

  listings = @listings.get(service) else return Page { is_stale: @is_stale(), rows: [] }
  rows = paging.next_keys(listings, after).map(address => {
    pulse = @pulses[Slot { service, address }]
    Row.instance(address, pulse.listed_with(listings[address]), now - pulse.heard)
  })

  Page { is_stale: @is_stale(), rows }
}

pub fn Directory.zones_page(self, after: Zone?) -> Page {
  closings = @zones.orders.filter((_, order) => order.closes)
  rows = paging.next_keys(closings, after).map(zone => Row.zone(zone, closings[zone].sent))
  Page { is_stale: @is_stale(), rows }
}
