import random

fn address_of(host: Int) -> Address { "10.0.0.{host}:80" }

fn fleet(size: Int, capacity: instance.Capacity = 100) -> Map<Address, Listing> {
  Map.of(
    List.filled_by(size, host => host),
    host => (address_of(host), Listing { zone: "east", capacity }),
  )
}

fn addresses(listings: Map<Address, Listing>, caller: Int) -> List<Address> {
  choose(listings, Set(), Caller { name: "caller-{caller}", zone: "east", enough: 100 })
    .map(offer => offer.address)
}

test "the order in which instances were listed doesn't matter" (
  hosts: List<(u8, Listing)>,
  caller: u8,
) {
  listings = Map.of(hosts, ((host, listing)) => (address_of(host), listing))
  reversed = Map.of(listings.keys().reversed(), address => (address, listings[address]))
  expect addresses(listings, caller) == addresses(reversed, caller)
}

test "when an instance leaves, its callers keep their others, and nobody else is affected" {
  before = fleet(20)
  gone = address_of(each(0..20))
  after = before.filter((address, _) => address != gone)
  for caller in 0..20 {
    kept = addresses(before, caller).filter(address => address != gone)
    expect addresses(after, caller)[..kept.size] == kept
  }
}

test "callers are spread evenly over equal instances" {
  listings = fleet(20)
  var callers = Map<Address, Int>()
  for caller in 0..2000 {
    for address in addresses(listings, caller) { callers.increment(address) }
  }

  expect callers.size == 20 and callers.all((_, count) => 430 <= count <= 570)
}

test "an instance comes first for its share of the capacity" {
  var listings = fleet(7)
  listings[address_of(0)].capacity = 300
  firsts = List.filled_by(2000, caller => addresses(listings, caller)[0])

  // It has 300 of 900, so expect a third.
  expect 607 <= firsts.count(address => address == address_of(0)) <= 727
}

test "an instance with no capacity isn't offered" {
  expect addresses(fleet(3, capacity: 0), 0).is_empty()
}

// Returns the zones that an eastern caller is offered, when the west has plenty.
fn zones_offered(local_size: Int, local_capacity: instance.Capacity) -> Text {
  var listings = fleet(local_size, local_capacity)
  for host in 100..110 {
    listings[address_of(host)] = Listing { zone: "west", capacity: 1000 }
  }

  choose(listings, Set(), Caller { name: "web", zone: "east", enough: 1000 })
    .map(offer => offer.listing.zone)
    .join(" ")
}

test zones_offered {
  10, 100 => "east east east east east"
  10, 99  => "east east east east west"
  10, 80  => "east east east east west"
  10, 79  => "east east east west west"
  10, 50  => "east east west west west"
  10, 1   => "east west west west west"
  10, 0   => "west west west west west"
  1, 1000 => "east"
  1, 999  => "east west"
}

test "a low zone fills the reply if there's nowhere to spill" {
  expect addresses(fleet(10, capacity: 1), 0).size == 5
}

// ## Closed zones

type Place = Int where 0 <= it <= 3
type Amount = Int where 0 <= it <= 4

fn zone_of(place: Place) -> Zone { "zone-{place}" }

fn listings_of(hosts: [(Place, Amount)]) -> Map<Address, Listing> {
  var listings = Map<Address, Listing>()
  for host, (place, capacity) in hosts {
    listings[address_of(host)] = Listing { zone: zone_of(place), capacity }
  }

  listings
}

test "a closed zone's instances count as having no capacity, unless that leaves nothing" (
  hosts: List<(Place, Amount)>,
  places: List<Place>,
  amount: Amount,
) {
  caller = Caller { name: "web", zone: zone_of(0), enough: 1 + 3 * amount, places: each(2, 5, 16) }
  zeroed: List<(Place, Amount)> =
    hosts.map(((place, capacity)) => (place, if places.has(place) { 0 } else { capacity }))
  var expected = choose(listings_of(zeroed), Set(), caller)
  if expected.is_empty() { expected = choose(listings_of(hosts), Set(), caller) }

  expect choose(listings_of(hosts), Set.of(places.map(zone_of)), caller) == expected
}

// ## Places

// Returns how many instances an eastern caller is offered in the east, and how many in the west.
fn shares(local_size: Int, remote_size: Int, enough: Enough, places: Places) -> (Int, Int) {
  var listings = fleet(local_size, capacity: 10)
  for host in 100..100 + remote_size {
    listings[address_of(host)] = Listing { zone: "west", capacity: 10 }
  }

  offers = choose(listings, Set(), Caller { name: "web", zone: "east", enough, places })
  local = offers.count(offer => offer.listing.zone == "east")
  (local, offers.size - local)
}

test shares {
  20, 20, 200, 2     => (2, 0)
  20, 20, 200, 16    => (16, 0)
  3, 20, 30, 16      => (3, 0)
  20, 20, 201, 2     => (1, 1)
  20, 20, 201, 16    => (15, 1)
  20, 20, 400, 16    => (8, 8)
  20, 20, 401, 16    => (7, 9)
  20, 20, 999_999, 2 => (1, 1)
  1, 20, 999_999, 16 => (1, 15)
  20, 3, 400, 16     => (13, 3)
  3, 20, 60, 16      => (3, 8)
  0, 20, 1, 16       => (0, 16)
}

test "more places never take an instance away" (hosts: List<(Place, Amount)>, amount: Amount) {
  caller = Caller { name: "web", zone: zone_of(0), enough: 1 + 3 * amount }
  for places in 2..16 {
    fewer = choose(listings_of(hosts), Set(), Caller { ..caller, places })
    more = choose(listings_of(hosts), Set(), Caller { ..caller, places: places + 1 })
    expect fewer.all(offer => more.has(offer))
  }
}

// ## One packet

// An instance whose line in a reply has `size` bytes.
fn sized_offer(host: Int, zone: Zone, size: Int) -> Offer {
  Offer {
    address: "{host}".pad_start(size - zone.size - 10, '0'),
    listing: Listing { zone, capacity: 1_000_000 },
  }
}

fn listed(offers: [Offer]) -> Map<Address, Listing> {
  Map.of(offers, offer => (copy offer.address, copy offer.listing))
}

fn longest_reply(offers: [Offer]) -> Text {
  lines = offers.map(offer => "{offer.address} {offer.listing.zone} {offer.listing.capacity}\n")
  "STALE {"t".repeat(36)} {lines.size}\n{lines.join("")}"
}

// Returns how many lines a caller gets with 16 places, and the size of its reply with the longest
// tag. One line has `first_size` bytes, and each of the others has `size`.
fn reply_of(instances: Size, first_size: Int, size: Int) -> (Size, Size) {
  lines = List.filled_by(
    instances,
    host => sized_offer(host, "e", if host == 0 { first_size } else { size }),
  )
  offers = choose(listed(lines), Set(), Caller { name: "web", zone: "e", enough: 1, places: 16 })
  (offers.size, longest_reply(offers).size)
}

// The tenth line makes the heading a byte longer.
test reply_of {
  16, 42, 28 => (16, 508)
  16, 43, 28 => (15, 481)
  10, 48, 46 => (10, 508)
  10, 49, 46 => (9, 462)
  9, 55, 51  => (9, 508)
  9, 56, 51  => (8, 458)
  20, 58, 58 => (7, 451)
}

test "with the longest lines, more places give the answer for five, and a low zone still spills" {
  zones: List<Zone> = ["e".repeat(32), "w".repeat(32)]
  listings = listed(List.filled_by(40, host => sized_offer(host, zones[host % 2], 89)))
  caller = Caller { name: "web", zone: zones[0], enough: 20_000_001 }
  five = choose(listings, Set(), caller)

  expect five.size == 5 and five[4].listing.zone == zones[1]
  expect choose(listings, Set(), Caller { ..caller, places: each(6..=16) }) == five
}

test "closing a zone whose line didn't fit doesn't give its place to a shorter one" {
  // Beside the four nearby lines, there's room for the northern line or for both western ones.
  (east, north): (Zone, Zone) = ("e".repeat(32), "n".repeat(32))
  nearby = List.filled_by(4, host => sized_offer(host, east, 89))
  western = [sized_offer(4, "west", 40), sized_offer(5, "west", 40)]
  listings = listed(nearby + western + [sized_offer(6, north, 89)])
  var outcomes = Set<(Bool, Int, Int)>()
  for number in 0..20 {
    caller = Caller { name: "caller-{number}", zone: east, enough: 4_900_000, places: 6 }
    before = choose(listings, Set(), caller)
    after = choose(listings, Set.of([north]), caller)
    was_offered = before.any(offer => offer.listing.zone == north)
    expect was_offered or after == before
    outcomes.add((was_offered, before.size, after.size))
  }

  // North is ranked second, third or first.
  expect outcomes.keys().sorted() == [(false, 5, 5), (false, 6, 6), (true, 5, 6)]
}

// The rules in README.md, as plainly as they can be put, for however many places fit.
fn plain_choice(offers: [Offer], closed: [Zone], caller: Caller) -> List<Offer> {
  for zone in closed {
    before = plain_choice(offers, closed.filter(other => other != zone), caller)
    if before.all(offer => offer.listing.zone != zone) { return before }
  }

  open = offers.filter(offer => not closed.has(offer.listing.zone))
  ranked = (if open.is_empty() { copy offers } else { open }).sorted_by(
    offer => cost_of(seed_of(caller), offer.address, offer.listing)
  )
  near = ranked.filter(offer => offer.listing.zone == caller.zone)
  far = ranked.filter(offer => offer.listing.zone != caller.zone)
  capacity = near.sum(offer => offer.listing.capacity)
  for places in reverse 2..=caller.places {
    earned = min(places * capacity / caller.enough, places)
    spilled = far.first_items(places - max(earned, min(near.size, 1)))
    chosen = near.first_items(places - spilled.size) + spilled
    if longest_reply(chosen).size <= 508 { return chosen }
  }

  panic("two places always fit")
}

test "with lines of every size and any zones closed, the choice is the plain one" {
  var rng = random.new(1), held_back = 0
  for number in 0..3000 {
    offers = List.filled_by(rng.below(30), host => {
      zone: Zone = "{rng.below(6)}".repeat(6)
      sized_offer(host, zone, 18 + rng.below(46))
    })

    closed: List<Zone> = List.filled_by(rng.below(4), _ => "{rng.below(6)}".repeat(6))
    caller = Caller {
      name: "caller-{number}",
      zone: "000000",
      enough: 1 + rng.below(20_000_000),
      places: 2 + rng.below(15),
    }

    chosen = choose(listed(offers), Set.of(closed), caller)
    expect chosen == plain_choice(offers, closed, caller)

    fewer = Caller { ..caller, places: 2 + rng.below(caller.places - 1) }
    expect choose(listed(offers), Set.of(closed), fewer).all(offer => chosen.has(offer))

    open = listed(offers.filter(offer => not closed.has(offer.listing.zone)))
    if chosen.size < choose(open, Set(), caller).size { held_back += 1 }
  }

  expect held_back > 0
}

// ## Upgrades
// Nothing is remembered, so a caller only keeps its subset through an upgrade if the ranking stays
// exactly as it is. If one of these fails, the change would move callers: don't just update them.
// They were worked out apart from this program, with xxHash's own C library.

// Sixty instances in three zones, with seven capacities. Some addresses are long enough to take the
// hash's other path.
fn mixed_fleet() -> Map<Address, Listing> {
  var listings = Map<Address, Listing>()
  for host in 1..=60 {
    long: Address = "[fd00:1111:2222:3333:4444:5555:6666:{host}]:8080"
    zones: List<Zone> = ["east", "west", "north"]
    listings[if host % 4 == 0 { long } else { address_of(host) }] = Listing {
      zone: zones[host % 3],
      capacity: 10 * (1 + host % 7),
    }
  }

  listings
}

fn hosts_offered(name: Name, zone: Zone, enough: Enough) -> List<Int> {
  listings = mixed_fleet()
  choose(listings, Set(), Caller { name, zone, enough })
    .map(offer => 1 + (listings.keys().find(offer.address) else panic("it isn't listed")))
}

test hosts_offered {
  "web-1", "east", 1         => [6, 30, 15, 18, 51]
  "web-2", "east", 1         => [15, 45, 6, 36, 51]
  "Web-1", "east", 1         => [6, 48, 42, 54, 18]
  "a", "west", 1             => [55, 49, 34, 19, 4]
  "web-1", "west", 1         => [10, 13, 16, 58, 19]
  "web-1", "east", 900       => [6, 30, 15, 18, 10]
  "web-1", "east", 1_500     => [6, 30, 10, 13, 16]
  "web-1", "east", 1_000_000 => [6, 10, 13, 16, 58]
  "web-1", "south", 1        => [6, 10, 13, 16, 30]
  "checkout-7f9c6d5b8-x2k4q.payments.cluster.local", "north", 1 => [26, 47, 5, 38, 11]
}

// A small change to the weights moves only a few callers, which the table could miss.
test "a thousand callers get the subsets that they always have" {
  var checksum = 0
  for caller in 0..1000 {
    for host in hosts_offered("caller-{caller}", "east", 1500) {
      checksum = (checksum * 61 + host) % 1_000_000_007
    }
  }

  expect checksum == 185_418_271
}
