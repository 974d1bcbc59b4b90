fn address_of(host: Int) -> Address { "10.0.0.{host}:80" }

fn fleet(size: Int, capacity: instance.Capacity = 100) -> Map<Address, Listing> {
  Map.of(
    List.filled_by(size, host => host),
    host => (address_of(host), Listing { zone: "east", capacity }),
  )
}

fn addresses(listings: Map<Address, Listing>, caller: Int) -> List<Address> {
  choose(listings, Caller { name: "caller-{caller}" }).map(offer => offer.address)
}

test "the order in which instances were listed doesn't matter" (
  hosts: List<(u8, Listing)>,
  caller: u8,
) {
  listings = Map.of(hosts, ((host, listing)) => (address_of(host), listing))
  reversed = Map.of(listings.keys().reversed(), address => (address, listings[address]))
  expect addresses(listings, caller) == addresses(reversed, caller)
}

test "when an instance leaves, its callers keep their others, and nobody else is affected" {
  before = fleet(20)
  gone = address_of(each(0..20))
  after = before.filter((address, _) => address != gone)
  for caller in 0..20 {
    kept = addresses(before, caller).filter(address => address != gone)
    expect addresses(after, caller)[..kept.size] == kept
  }
}

test "callers are spread evenly over equal instances" {
  listings = fleet(20)
  var callers = Map<Address, Int>()
  for caller in 0..2000 {
    for address in addresses(listings, caller) { callers.increment(address) }
  }

  expect callers.size == 20 and callers.all((_, count) => 430 <= count <= 570)
}

test "an instance comes first for its share of the capacity" {
  var listings = fleet(7)
  listings[address_of(0)].capacity = 300
  firsts = List.filled_by(2000, caller => addresses(listings, caller)[0])

  // It has 300 of 900, so expect a third.
  expect 607 <= firsts.count(address => address == address_of(0)) <= 727
}

test "an instance with no capacity isn't offered" {
  expect addresses(fleet(3, capacity: 0), 0).is_empty()
}
