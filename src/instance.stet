// What the directory knows about an instance. Each value's range is part of its type, so it's
// checked once, where it's read.
must not panic

import addr

// The name of a service or a caller.
pub type Name = Text where 1 <= it.size <= 128 and is_word(it)

// This and Address are short enough that a full reply fits one packet.
pub type Zone = Text where 1 <= it.size <= 32 and is_word(it)

// An IP address and a port, in the one spelling that `parse_address` gives them.
pub type Address = Text where 1 <= it.size <= 47

// How much work an instance can take, in a unit that the instances of its service agree on.
pub type Capacity = Int where 0 <= it <= 1_000_000

// Milliseconds since 1970, up to the end of the year 9999.
pub type UnixMs = Int where 0 <= it < 253_402_300_800_000

// A place where a service runs. One instance after another may hold it.
pub data Slot { service: Name, address: Address }

pub data Listing { zone: Zone, capacity: Capacity }

// Places a heartbeat in time, by the instance's own clock. `started` tells an instance from the
// others that have held its slot, and `sent` orders its heartbeats.
pub data Stamp { started: UnixMs, sent: UnixMs }

pub data Heartbeat { slot: Slot, stamp: Stamp, listing: Listing }

pub data Drain { slot: Slot, started: UnixMs }

pub fn is_word(text: Str) -> Bool { text.bytes.all(c => c is '!'..='~') }

// Every spelling of an address gives the same result, or an instance could be listed twice. Returns
// none for an address that nobody could connect to.
pub fn parse_address(text: Str) -> Address? {
  endpoint = try addr.parse_endpoint(text)
  ip = endpoint.address.unmapped()
  if endpoint.port == 0 or ip.scope() is :unspecified | :multicast { return none }
  Address.of("{addr.Endpoint { address: ip, port: endpoint.port }}")
}

test parse_address {
  "10.0.0.1:80"                => "10.0.0.1:80"
  "[::ffff:10.0.0.1]:80"       => "10.0.0.1:80"
  "[2001:DB8:0:0:0:0:0:01]:80" => "[2001:db8::1]:80"
  "10.0.0.1"                   => none
  "10.0.0.1:0"                 => none
  "0.0.0.0:80"                 => none
  "224.0.0.1:80"               => none
  "example.com:80"             => none
}
