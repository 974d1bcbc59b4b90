// What the directory knows about an instance. Each value's range is part of its type, so it's
// checked once, where it's read.
must not panic

import addr

// The name of a service or a caller.
pub type Name = Text where 1 <= it.size <= 128 and is_word(it)

// This and Address are short enough that a reply of five always fits one packet.
pub type Zone = Text where 1 <= it.size <= 32 and is_word(it)

// An IP address and a port, in the one spelling that `parse_address` gives them.
pub type Address = Text where 1 <= it.size <= 47

// How much work an instance can take, in a unit that the instances of its service agree on.
pub type Capacity = Int where 0 <= it <= 1_000_000

// Milliseconds since 1970, up to the end of the year 9999.
pub type UnixMs = Int where 0 <= it < 253_402_300_800_000

// A place where a service runs. One instance after another may hold it.
pub data Slot { service: Name, address: Address }

pub data Listing { zone: Zone, capacity: Capacity }

// Places a heartbeat in time, by the instance's own clock. `started` tells an instance from the
// others that have held its slot, and `sent` orders its heartbeats.
pub data Stamp { started: UnixMs, sent: UnixMs }

pub data Heartbeat { slot: Slot, stamp: Stamp, listing: Listing }

pub data Drain { slot: Slot, started: UnixMs }

pub data Listed { started: UnixMs, listing: Listing }

// All that outlasts a restart in one slot. `drained` is the `started` of its latest drain.
pub data Record { listed: Listed? = none, drained: UnixMs? = none }

pub fn is_word(text: Str) -> Bool { text.bytes.all(c => c is '!'..='~') }

const broadcast = addr.Addr.v4(0xffff_ffff)

// Every spelling of an address gives the same result, or an instance could be listed twice. Returns
// none for an address that nobody could connect to.
pub fn parse_address(text: Str) -> Address? {
  // This is the standard spelling (RFC 5952). Saved drains are found by it, so it mustn't change.
  claim if result is some(address) {
    endpoint_of(text) is some(endpoint) and address.bytes == addr.endpoint_text(endpoint)
  }

  endpoint = try addr.parse_endpoint(text)
  ip = endpoint.address.unmapped()
  if endpoint.port == 0 or ip == broadcast or ip.scope() is :unspecified | :multicast {
    return none
  }

  Address.of("{addr.Endpoint { address: ip, port: endpoint.port }}")
}

// The IP address and port that a text names. An IPv4-mapped address counts as IPv4.
spec fn endpoint_of(text: Str) -> addr.Endpoint? {
  endpoint = try addr.parse_endpoint(text)
  addr.Endpoint { address: endpoint.address.unmapped(), port: endpoint.port }
}

// Two texts give the same Address exactly when they name the same IP address and port. So no
// instance has two slots, and no two share one.
pub proof fn has_one_spelling(a: Str, b: Str) {
  require parse_address(a) is not none
  claim (parse_address(a) == parse_address(b)) == (endpoint_of(a) == endpoint_of(b))

  if endpoint_of(a) is some(x) and endpoint_of(b) is some(y) { endpoints_print_differently(x, y) }
}

proof fn endpoints_print_differently(x: addr.Endpoint, y: addr.Endpoint) {
  claim if addr.endpoint_text(x) == addr.endpoint_text(y) { x == y }

  if addr.endpoint_text(x) == addr.endpoint_text(y) {
    hosts_print_differently(x.address, y.address)
  }
}

spec fn host_text(address: addr.Addr) -> [u8] {
  if address is :v4(_) { addr.text_of(address) } else { "[" + addr.text_of(address) + "]" }
}

proof fn hosts_print_differently(a: addr.Addr, b: addr.Addr) {
  require host_text(a) == host_text(b)
  claim a == b

  addr.text_round_trip(a)
  addr.text_round_trip(b)
}
