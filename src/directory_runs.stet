// What must never happen to a user, over any run of events, in any order and of any length.
//
// The claims in directory.stet are each about one call, and restate its rule. These show that they
// add up to the rules in NOTES.md. Nothing calls these functions, which are only here to be proved.
part of directory

// All that the server does to a directory once it has loaded it.
pub type Action =
  | hear(Heartbeat)
  | drain(Drain)
  | check_silence
  | sweep(limit: Size)
  | steer(Zone, Order)
  | forget_openings
  | gone(service: Name, sent: UnixMs)

pub data Event { action: Action, now: Now }

// Returns the slots that the server then saves, or none if the action was refused.
fn Directory.apply(edit self, event: Event) -> List<Slot>? {
  Event { action, now } = event
  match action {
    :hear(heartbeat) => {
      has_news = @hear(heartbeat, now) catch _ { return none }
      if has_news { [copy heartbeat.slot] } else { [] }
    }
    :drain(drain) => {
      @drain(drain, now) catch _ { return none }
      [copy drain.slot]
    }
    :check_silence => @check_silence(now.uptime)
    :sweep(limit) => @forget_drains(now.uptime, limit)
    :steer(zone, order) => {
      @steer(zone, order, now) catch _ { return none }
      []
    }
    :forget_openings => {
      _ = @forget_openings(now.uptime)
      []
    }
    :gone(service, sent) => @believe_silence(service, sent, now) catch _ { return none }
  }
}

// Applies the event, and returns false if it was refused.
fn Directory.accepts(edit self, event: Event) -> Bool { @apply(event) is not none }

fn Directory.offers(self, slot: Slot, caller: Caller) -> Bool {
  @find(slot.service, caller).offers.any(offer => offer.address == slot.address)
}

// Rule 1. A heartbeat that was sent before a drain is refused however late it is, even once the
// drain has been forgotten. The instance's clock may be up to an hour ahead of the directory's,
// and the directory's may lose up to ten hours.
pub fn late_heartbeat_is_refused(
  take directory: Directory,
  drain: Drain,
  drained_at: Now,
  events: [Event],
  late: Heartbeat,
  arrival: Now,
) -> Bool {
  proved require late.slot == drain.slot and late.stamp.started <= drain.started
  proved require late.stamp.sent <= drained_at.date.ms() + 3_600_000
  proved require every event in events { drained_at.uptime <= event.now.uptime <= arrival.uptime }
  proved require arrival.date.ms() - drained_at.date.ms()
    > (arrival.uptime - drained_at.uptime - 10h).ms()
  claim result

  directory.drain(drain, drained_at) catch _ { return true }
  for event in events {
    invariant arrival.uptime - drained_at.uptime >= 12h
      or (directory.remembers(drain)
        and directory.tombstones[drain.slot].heard >= drained_at.uptime)

    _ = directory.apply(event)
  }

  not directory.accepts(Event { action: :hear(late), now: arrival })
}

// Rule 1, when a drain is refused. At that moment, its instance's heartbeat can only get in by
// taking a silent instance's place, which needs no room. A repeat of the drain is then accepted.
// This says nothing about later heartbeats, which README.md gives as a limit.
pub fn refused_drain_only_lets_in_a_takeover(
  take directory: Directory,
  drain: Drain,
  late: Heartbeat,
  now: Now,
) -> Bool {
  proved require late.slot == drain.slot and drain.started == late.stamp.started <= late.stamp.sent
  claim result

  is_takeover = directory.pulses.get(drain.slot) is some(pulse)
    and pulse.stamp.started > drain.started
    and now.uptime - pulse.heard >= 10s
    and (late.stamp.sent - now.date.ms()).abs() <= 5000
  directory.accepts(Event { action: :drain(drain), now })
    or not directory.accepts(Event { action: :hear(late), now })
    or (is_takeover and directory.accepts(Event { action: :drain(drain), now }))
}

// Whether the slot's latest heartbeat came in the 5 seconds up to `cut`.
fn is_cut_off(pulse: Pulse, cut: Uptime) -> Bool { 0s <= cut - pulse.heard <= 5s }

// Rule 6, when everyone falls silent. However long that lasts, and whenever the checks come, each
// caller keeps its subset, and it's marked stale from 5 seconds on.
pub fn outage_keeps_the_list(
  take directory: Directory,
  cut: Uptime,
  checks: [Uptime],
  service: Name,
  caller: Caller,
) -> Bool {
  proved require directory.pulses.size > 0
  proved require every _, pulse in directory.pulses { is_cut_off(pulse, cut) }
  proved require if directory.last_turned_away is some(at) { at <= cut }
  claim result

  before = copy directory
  for now in checks {
    invariant identical(directory.listings, before.listings)
    invariant directory.pulses.size > 0 and directory.last_turned_away == before.last_turned_away
    invariant every _, pulse in directory.pulses { is_cut_off(pulse, cut) }

    _ = directory.check_silence(now)
    answer = directory.find(service, caller)
    if answer.offers != before.find(service, caller).offers { return false }
    if now - cut >= 5s and not answer.is_stale { return false }
  }

  true
}

// Rule 6, when some are still heard. For 10 minutes, while the instances that fell silent together
// are most of the list, none of them is dropped, and a check marks it stale from 5 seconds on.
pub fn mass_silence_drops_none_of_its_instances(
  take directory: Directory,
  cut: Uptime,
  slot: Slot,
  events: [Event],
) -> Bool {
  proved require directory.trust is :trusting
  proved require directory.pulses.get(slot) is some(pulse) and is_cut_off(pulse, cut)
  proved require every event in events {
    0s <= event.now.uptime - cut < 10m and not is_about(event.action, slot)
  }

  claim result

  for event in events {
    invariant directory.pulses.get(slot) is some(pulse) and is_cut_off(pulse, cut)
    invariant if directory.trust is :doubting(since, _) { since >= cut }

    cut_off = directory.pulses.count((_, pulse) => is_cut_off(pulse, cut))
    if 2 * cut_off <= directory.pulses.size { break }

    _ = directory.apply(event)
    if not directory.pulses.has(slot) { return false }
    is_due = event.action is :check_silence and event.now.uptime - cut >= 5s
    if is_due and directory.trust is :trusting { return false }
  }

  true
}

// Rule 6, even if the list was already in doubt. Once a check finds that most of the instances
// heard in the last 10 seconds have fallen quiet, the list is stale and nobody is dropped for the
// next 10 minutes, for as long as most of it is quiet.
pub fn sudden_silence_gets_ten_minutes(
  take directory: Directory,
  start: Uptime,
  slot: Slot,
  events: [Event],
) -> Bool {
  proved require 2 * (directory.silent_for(5s, start) - directory.silent_for(10s, start))
    > directory.pulses.size - directory.silent_for(10s, start)
  proved require directory.pulses.has(slot)
  proved require every event in events {
    0s <= event.now.uptime - start < 10m and not is_about(event.action, slot)
  }

  claim result

  _ = directory.check_silence(start)
  for event in events {
    invariant directory.pulses.has(slot)
    invariant directory.trust is :doubting(since, _) and since >= start

    if directory.silent_for(5s, event.now.uptime) <= directory.pulses.size / 2 { break }
    _ = directory.apply(event)
  }

  directory.trust is :doubting(_, _) and directory.pulses.has(slot)
}

fn Directory.silent_for(self, time: Duration, now: Uptime) -> Size {
  @pulses.count((_, pulse) => now - pulse.heard >= time)
}

// Whether the slot's instance, or an operator who speaks for its service, has said something.
spec fn is_about(action: Action, slot: Slot) -> Bool {
  (action is :hear(heartbeat) and heartbeat.slot == slot)
    or (action is :drain(drain) and drain.slot == slot)
    or (action is :gone(service, _) and service == slot.service)
}

// Rule 7. Once an instance has had no heartbeat accepted for 10 seconds, a check keeps it out of
// every fresh reply, whatever else has been heard or refused.
pub fn silent_instance_is_not_offered(
  take directory: Directory,
  slot: Slot,
  silent_since: Uptime,
  events: [Event],
  now: Uptime,
  caller: Caller,
) -> Bool {
  proved require if directory.pulses.get(slot) is some(pulse) { pulse.heard <= silent_since }
  proved require now - silent_since >= 10s
  claim result

  for event in events {
    invariant if directory.pulses.get(slot) is some(pulse) { pulse.heard <= silent_since }

    was_accepted = directory.accepts(event)
    if was_accepted and event.action is :hear(heartbeat) and heartbeat.slot == slot { return true }
  }

  _ = directory.check_silence(now)
  directory.find(slot.service, caller).is_stale or not directory.offers(slot, caller)
}

// ## Successors

// Rule 13. Once the slot's instance has been silent for 10 seconds, whatever its clock said and
// whether or not the list is stale, only a drain or a lack of room keeps out a successor that has
// the right time. It needs no room while its predecessor is still listed.
pub fn successor_gets_in(
  take directory: Directory,
  silent_since: Uptime,
  events: [Event],
  successor: Heartbeat,
  now: Now,
) -> Bool {
  proved require if directory.pulses.get(successor.slot) is some(pulse) {
    pulse.heard <= silent_since
  }

  // All that's heard for the slot meanwhile is the successor's earlier heartbeats.
  proved require every event in events {
    if event.action is :hear(heartbeat) and heartbeat.slot == successor.slot {
      leads_up_to(heartbeat.stamp, successor.stamp)
    }
  }

  proved require now.uptime - silent_since >= 10s
  proved require (successor.stamp.sent - now.date.ms()).abs() <= 5000
  claim result

  Heartbeat { slot, stamp, listing } = successor
  for event in events {
    invariant if directory.pulses.get(slot) is some(pulse) {
      pulse.heard <= silent_since or leads_up_to(pulse.stamp, stamp)
    }

    _ = directory.apply(event)
  }

  Record { listed, drained } = directory.record_of(slot)
  if drained is some(started) and started >= stamp.started { return true }
  if listed is none and not directory.has_room_for(slot) { return true }

  directory.accepts(Event { action: :hear(successor), now })
    and directory.record_of(slot).listed == (Listed { started: stamp.started, listing })
}

spec fn leads_up_to(earlier: Stamp, later: Stamp) -> Bool {
  earlier.started == later.started and earlier.sent <= later.sent
}

// Rule 14. While an instance stays listed, a heartbeat that it or a predecessor sent before its
// accepted one is refused, however long it has been silent. Its clock may be up to 4 seconds ahead
// of the directory's.
pub fn late_heartbeat_undoes_nothing(
  take directory: Directory,
  newer: Heartbeat,
  heard_at: Now,
  events: [Event],
  late: Heartbeat,
  arrival: Now,
) -> Bool {
  proved require late.slot == newer.slot and late.stamp.started <= newer.stamp.started
  proved require late.stamp.sent < newer.stamp.sent <= heard_at.date.ms() + 4000
  proved require every event in events { has_kept_time(heard_at, event.now) }
  proved require has_kept_time(heard_at, arrival)
  claim result

  if not directory.accepts(Event { action: :hear(newer), now: heard_at }) { return true }
  for event in events {
    invariant directory.pulses.get(newer.slot) is some(pulse)
      and leads_up_to(newer.stamp, pulse.stamp)
      and pulse.heard >= heard_at.uptime

    _ = directory.apply(event)
    if directory.pulses.get(newer.slot)?.stamp.started != newer.stamp.started { return true }
  }

  not directory.accepts(Event { action: :hear(late), now: arrival })
}

// Whether the directory's clock has lost at most one of the first 10 seconds since `from`.
spec fn has_kept_time(from: Now, to: Now) -> Bool {
  to.uptime >= from.uptime
    and (to.uptime - from.uptime < 10s or to.date.ms() - from.date.ms() >= 9000)
}

// ## Restarts

// Rule 2, through a restart. No record changes without being reported, so saving those keeps the
// disk's copy exact.
pub fn every_change_is_reported(take directory: Directory, event: Event, slot: Slot) -> Bool {
  claim result

  before = directory.record_of(slot)
  to_save = directory.apply(event) else []
  to_save.has(slot) or directory.record_of(slot) == before
}

// Restores these rows, as `saved.load` does. But that first leaves out a list that's too old, and
// any instance at the broadcast address. So `list` stands for the instances that it keeps, and
// which those are is only tested.
fn restored(
  limits: Limits,
  drains: Map<Slot, UnixMs>,
  list: Map<Slot, Listed>,
  orders: Map<Zone, Order>,
) -> Directory {
  claim every zone: Zone { result.zones.orders.get(zone) == orders.get(zone) }
  claim result.trust == :doubting(0s, 5s) and not result.has_heard
  claim every _, pulse in result.pulses { pulse.heard == 0s }
  claim every slot: Slot {
    result.tombstones.get(slot)?.started == drains.get(slot)
      and result.listing_in(slot)
        == if is_restorable(slot, drains, list) { list.get(slot)?.listing } else { none }
  }

  var directory = Directory.new(limits)
  for slot, started in drains {
    invariant directory.pulses.is_empty()
    invariant directory.trust == :doubting(0s, 5s) and not directory.has_heard
    invariant every each: Slot {
      directory.tombstones.get(each)?.started
        == if _rest.has(each) { none } else { drains.get(each) }
    }

    directory.restore_drain(Drain { slot, started })
  }

  for zone, order in orders {
    invariant every each: Zone {
      directory.zones.orders.get(each) == if _rest.has(each) { none } else { orders.get(each) }
    }

    directory.restore_order(zone, order)
  }

  for slot, listed in list {
    invariant directory.trust == :doubting(0s, 5s) and not directory.has_heard
    invariant every _, pulse in directory.pulses { pulse.heard == 0s }
    invariant every each: Slot { directory.tombstones.get(each)?.started == drains.get(each) }
    invariant every each: Slot {
      directory.listing_in(each)
        == if not _rest.has(each) and is_restorable(each, drains, list) {
          list.get(each)?.listing
        } else {
          none
        }
    }

    directory.restore_instance(slot, listed)
  }

  directory
}

spec fn is_restorable(slot: Slot, drains: Map<Slot, UnixMs>, list: Map<Slot, Listed>) -> Bool {
  listed = list.get(slot) else return false
  not (drains.get(slot) is some(drained) and listed.started <= drained)
}

// Rule 2, through a restart. From an exact copy, whose rows may be in any order, each caller gets
// the same subset.
pub fn restart_keeps_each_subset(
  before: Directory,
  drains: Map<Slot, UnixMs>,
  list: Map<Slot, Listed>,
  orders: Map<Zone, Order>,
  service: Name,
  caller: Caller,
) -> Bool {
  proved require every slot: Slot {
    before.record_of(slot) == (Record { listed: list.get(slot), drained: drains.get(slot) })
  }

  proved require before.zones.orders == orders
  claim result

  after = restored(before.limits, drains, list, orders)
  prove every address: Address {
    after.listing_in(Slot { service, address }) == before.listing_in(Slot { service, address })
  } by {
    spec slot = Slot { service, address }
    prove before.record_of(slot) == (Record { listed: list.get(slot), drained: drains.get(slot) })
    prove is_restorable(slot, drains, list) == list.has(slot)
  }

  if before.listings.get(service) is some(a) and after.listings.get(service) is some(b) {
    proof subset.is_steady(a, b, before.zones.closed, after.zones.closed, caller)
  }

  after.find(service, caller).offers == before.find(service, caller).offers
}

// Rule 1, through a restart. From a drain on, no record of its slot has its instance, even once the
// drain has been forgotten. That's unless a heartbeat is accepted from it, which
// `late_heartbeat_is_refused` covers.
pub fn drained_instance_is_never_saved(
  take directory: Directory,
  drain: Drain,
  drained_at: Now,
  events: [Event],
) -> Bool {
  claim result

  directory.drain(drain, drained_at) catch _ { return true }
  for event in events {
    invariant directory.honors(drain)

    if directory.accepts(event) and event.action is :hear(heartbeat) {
      if heartbeat.slot == drain.slot and heartbeat.stamp.started <= drain.started { return true }
    }
  }

  listed = directory.record_of(drain.slot).listed else return true
  listed.started > drain.started
}

// Rule 6, after a restart. No answer is fresh until an instance is heard.
pub fn unheard_directory_is_stale(
  limits: Limits,
  drains: Map<Slot, UnixMs>,
  list: Map<Slot, Listed>,
  orders: Map<Zone, Order>,
  events: [Event],
  service: Name,
  caller: Caller,
) -> Bool {
  claim result

  var directory = restored(limits, drains, list, orders)
  for event in events {
    invariant not directory.has_heard

    if directory.accepts(event) and event.action is :hear(_) { return true }
  }

  directory.find(service, caller).is_stale
}

// Rule 6, for a restored list. For 10 minutes from a start, it's stale for as long as most of it
// hasn't been heard since then. For the first 5 seconds, it's stale whoever is heard.
pub fn unheard_list_is_stale(
  limits: Limits,
  drains: Map<Slot, UnixMs>,
  list: Map<Slot, Listed>,
  orders: Map<Zone, Order>,
  events: [Event],
  service: Name,
  caller: Caller,
) -> Bool {
  proved require every event in events { 0s <= event.now.uptime < 10m }
  claim result

  var directory = restored(limits, drains, list, orders)
  for event in events {
    invariant directory.trust is :doubting(since, until) and since >= 0s and until >= 5s

    unheard = directory.pulses.count((_, pulse) => pulse.heard == 0s)
    if event.now.uptime >= 5s and unheard <= directory.pulses.size / 2 { break }
    _ = directory.apply(event)
  }

  directory.find(service, caller).is_stale
}

// ## Zones

// A restart may find any drains and any list, as it does after a crash or a long downtime.
pub type Upset = event(Event) | restart(drains: Map<Slot, UnixMs>, list: Map<Slot, Listed>)

// Rule 9. From a closing until a later opening, no caller is sent to the zone while its service
// has anything to offer in an open one.
pub fn closed_zone_is_not_offered(
  take directory: Directory,
  zone: Zone,
  sent: UnixMs,
  closed_at: Now,
  upsets: [Upset],
  elsewhere: Slot,
  caller: Caller,
) -> Bool {
  proved require every upset in upsets { not opens_after(upset, zone, sent) }
  claim result

  directory.steer(zone, Order { sent, closes: true }, closed_at) catch _ { return true }
  for upset in upsets {
    invariant directory.zones.orders.get(zone) is some(order)
      and order.closes
      and order.sent >= sent

    match upset {
      :event(event) => _ = directory.apply(event)
      :restart(drains, list) =>
        directory = restored(directory.limits, drains, list, directory.zones.orders)
    }
  }

  Listed { listing, .. } = directory.listed_in(elsewhere) else return true
  listing.capacity == 0
    or directory.zones.orders.get(listing.zone)?.closes == true
    or not directory.find(elsewhere.service, caller).has_zone(zone)
}

spec fn opens_after(upset: Upset, zone: Zone, sent: UnixMs) -> Bool {
  upset is :event(Event { action: :steer(named, order), .. })
    and named == zone
    and not order.closes
    and order.sent > sent
}

fn Answer.has_zone(self, zone: Zone) -> Bool { @offers.any(offer => offer.listing.zone == zone) }

// Rule 10. A closing leaves nobody with nothing, and moves only those who were offered its zone.
pub fn closing_is_harmless(
  take directory: Directory,
  zone: Zone,
  sent: UnixMs,
  now: Now,
  service: Name,
  caller: Caller,
) -> Bool {
  claim result

  before = directory.find(service, caller)
  spec closed_before = directory.zones.closed
  directory.steer(zone, Order { sent, closes: true }, now) catch _ {
    return directory.find(service, caller) == before
  }

  after = directory.find(service, caller)
  if before.has_zone(zone) { return not after.offers.is_empty() }
  if directory.listings.get(service) is some(listings) {
    proof subset.closing_moves_no_others(
      listings, closed_before, directory.zones.closed, zone, caller,
    )
  }

  after == before
}

// ## Paging

// Rule 11. Each page is asked of a directory that may have nothing in common with the one before,
// except that the slot is listed. No page shows the slot again, and one has by the last.
pub fn paging_shows_instance_once(
  directories: [Directory],
  slot: Slot,
  tag: Tag,
  now: Uptime,
) -> Bool {
  proved require every directory in directories { directory.pulses.has(slot) }
  claim result

  var after: Address? = none, was_shown = false
  for directory in directories {
    invariant was_shown == not paging.is_past(slot.address, after)

    page = directory.instances_page(slot.service, after, now)
    count = protocol.rows_that_fit(tag, page)
    spec keys = paging.next_keys(directory.listings[slot.service], after)
    for at, row in page.rows[..count] {
      invariant was_shown == not paging.is_past(slot.address, after)
      invariant if at > 0 {
        after == keys[at - 1]
      } else {
        keys == paging.next_keys(directory.listings[slot.service], after)
      }

      :instance(address, _, _) = row else return false
      if address == slot.address {
        if was_shown { return false }
        was_shown = true
      }

      after = address
    }

    if count == page.rows.size { return was_shown }
  }

  true
}
