import sim

const start: Now = Now { uptime: 0s, date: Moment.epoch() }

fn slot_of(service: Name, host: Int) -> Slot { Slot { service, address: "10.0.0.{host}:80" } }

fn heartbeat_of(service: Name, host: Int) -> Heartbeat {
  Heartbeat {
    slot: slot_of(service, host),
    stamp: Stamp { started: 1, sent: 1 },
    listing: Listing { zone: "east", capacity: 1 },
  }
}

fn drain_of(service: Name, host: Int) -> Drain {
  Drain { slot: slot_of(service, host), started: 1 }
}

test "a full directory renews its instances, and takes a new one when another leaves" {
  var directory = Directory.new(Limits { instances: 3, instances_per_service: 2 })
  for host in [1, 2] { _ = directory.hear(heartbeat_of("search", host), start) }
  expect directory.hear(heartbeat_of("search", 3), start) fails :full

  _ = directory.hear(heartbeat_of("mail", 1), start)
  expect directory.hear(heartbeat_of("mail", 2), start) fails :full
  expect directory.hear(heartbeat_of("search", 1), start) succeeds

  directory.drain(drain_of("mail", 1), start)
  expect directory.hear(heartbeat_of("billing", 1), start) succeeds
  expect directory.listings.keys().sorted() == ["billing", "search"]
}

test "with no room for drains, listed instances can still drain, but no more are listed" {
  var directory = Directory.new(Limits { instances_and_drains: 2 })
  _ = directory.hear(heartbeat_of("search", 1), start)
  directory.drain(drain_of("search", 2), start)
  expect directory.drain(drain_of("search", 3), start) fails :full
  expect directory.hear(heartbeat_of("search", 3), start) fails :full
  for host in [1, 2] {
    expect directory.drain(drain_of("search", host), start) succeeds
  }

  expect directory.forget_drains(12h - 1ms, limit: 9).is_empty()
  for _ in 0..2 { expect directory.forget_drains(12h, limit: 1).size == 1 }
  expect directory.hear(heartbeat_of("search", 3), start) succeeds
}

test "forgetting a few drains takes little memory, however many more are due" {
  var directory = Directory.new()
  for number in 0..5000 {
    directory.restore_drain(drain_of("{number.zero_pad(128)}", 1))
  }

  bytes = sim.bytes_allocated(() => { expect directory.forget_drains(12h, limit: 10).size == 10 })
  expect bytes < 10_000
}

type Few = Int where 0 <= it <= 200

// The server answers nobody during these, so their work mustn't grow with what they leave behind.
test "a sweep or a check only takes memory for what it removes" (
  old_slots: Few,
  new_slots: Few,
  limit: Few,
) {
  var directory = Directory.new()
  for number in 0..old_slots + new_slots {
    service: Name = number.zero_pad(128)
    now = Now { ..start, uptime: if number < old_slots { 0s } else { 12h } }
    directory.drain(drain_of(service, 1), now)
    _ = directory.hear(heartbeat_of(service, 2), now)
  }

  var removed = 0
  sweep_bytes = sim.bytes_allocated(() => { removed = directory.forget_drains(12h, limit).size })
  expect removed == min(old_slots, limit) and sweep_bytes <= 1000 * (removed + 1)

  check_bytes = sim.bytes_allocated(() => { removed = directory.check_silence(12h).size })
  expect check_bytes <= 1000 * (removed + 1)
}

test "a full list of dead instances doesn't shut out their replacements forever" {
  var directory = Directory.new(Limits { instances: 1 })
  _ = directory.hear(heartbeat_of("search", 1), start)

  // The silence is still sudden at 9 seconds, and the ten minutes run from then.
  for second in 1..609 {
    expect directory.hear(heartbeat_of("search", 2), Now {
      ..start,
      uptime: 1s * second,
    }) fails :full

    _ = directory.check_silence(1s * second)
  }

  _ = directory.check_silence(609s)
  expect directory.hear(heartbeat_of("search", 2), Now { ..start, uptime: 609s }) succeeds
}

test "a restored list that's full and dead gives way, but isn't fresh before anyone is accepted" {
  var directory = Directory.new(Limits { instances: 1 })
  caller = Caller { name: "web", zone: "east", enough: 1 }
  newcomer = heartbeat_of("search", 2)
  directory.restore_instance(slot_of("search", 1), Listed { started: 1, listing: newcomer.listing })
  for second in 0..=609 {
    expect directory.hear(newcomer, Now { ..start, uptime: 1s * second }) fails :full
    _ = directory.check_silence(1s * second)
  }

  expect directory.find("search", caller) == Answer { is_stale: true, offers: [] }
  expect directory.hear(newcomer, Now { ..start, uptime: 610s }) succeeds
  expect not directory.find("search", caller).is_stale
}

// Whether a heartbeat with an earlier `started` is accepted, when it's dated `skew_ms` from now.
fn takes_over(silence: Duration, skew_ms: Int) -> Bool {
  var directory = Directory.new(Limits { instances: 1 })
  heartbeat = heartbeat_of("search", 1)
  ahead = Heartbeat { ..heartbeat, stamp: Stamp { started: 120_000, sent: 120_000 } }
  _ = directory.hear(ahead, start)

  now = Now { uptime: silence, date: start.date + silence }
  stamp = Stamp { started: 1, sent: now.date.ms() + skew_ms }
  directory.hear(Heartbeat { ..heartbeat, stamp }, now) catch :outdated { false }
}

test takes_over {
  9999ms, 0  => false
  10s, 0     => true
  10s, -5000 => true
  10s, -5001 => false
  10s, 5000  => true
  10s, 5001  => false
  24h, 0     => true
}

test "a successor whose drain there's no room for can still take over, and can then drain" {
  var directory = Directory.new(Limits { instances_and_drains: 1 })
  successor = Heartbeat { ..heartbeat_of("search", 1), stamp: Stamp { started: 1, sent: 10_000 } }
  ahead = Heartbeat { ..successor, stamp: Stamp { started: 120_000, sent: 120_000 } }
  _ = directory.hear(ahead, start)

  now = Now { uptime: 10s, date: start.date + 10s }
  expect directory.drain(drain_of("search", 1), now) fails :full
  expect directory.hear(successor, now) succeeds
  expect directory.drain(drain_of("search", 1), now) succeeds
  expect directory.hear(successor, now) fails :drained
}

test "an opened zone keeps its room for 12 hours from its last OPEN, and a closed one for good" {
  (closing, opening) = (Order { sent: 1, closes: true }, Order { sent: 2, closes: false })
  var directory = Directory.new(Limits { zones: 2 })
  directory.steer("east", closing, start)
  directory.steer("west", opening, start)
  directory.steer("west", opening, Now { ..start, uptime: 1m })
  expect directory.steer("west", closing, Now { ..start, uptime: 2m }) fails :outdated

  expect not directory.forget_openings(12h + 1m - 1ms)
  expect directory.steer("north", closing, start) fails :full
  expect directory.forget_openings(12h + 1m)
  expect directory.steer("north", closing, start) succeeds

  expect not directory.forget_openings(24h * 365)
  expect directory.zones.closed.keys().sorted() == ["east", "north"]
}

test "a lookup avoids a zone while its latest order closes it, in whatever order they came" (
  given: List<(u8, Bool)>,
) {
  var directory = Directory.new()
  _ = directory.hear(heartbeat_of("search", 1), start)
  west = Listing { zone: "west", capacity: 1 }
  _ = directory.hear(Heartbeat { ..heartbeat_of("search", 2), listing: west }, start)

  orders = given.map(((sent, closes)) => Order { sent: sent % 4, closes })
  for order in orders {
    directory.steer("east", order, start) catch :outdated {}
  }

  is_closed = orders.any(order => order.closes and orders.all(other => other.sent <= order.sent))
  offers = directory.find("search", Caller { name: "web", zone: "east", enough: 1 }).offers
  expect offers.size == 1 and offers[0].listing.zone == if is_closed { "west" } else { "east" }
}
