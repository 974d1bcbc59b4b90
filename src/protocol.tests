test "a heartbeat is read with or without a line ending" {
  heartbeat = Heartbeat {
    slot: Slot { service: "search", address: "10.0.0.1:80" },
    stamp: Stamp { started: 5, sent: 7 },
    listing: Listing { zone: "east", capacity: 100 },
  }

  expect parse("UP t search 10.0.0.1:80 5 7 east 100{each("", "\n", "\r\n")}")
    == Request { tag: "t", command: :up(heartbeat) }
}

test "a request with a bad field is malformed" {
  request = each(
    "UP t",
    "UP t search 10.0.0.1:80 5 7 east",
    "UP t search 10.0.0.1:80 5 7 east 100 more",
    "UP t search 10.0.0.1:80 5 7 east -1",
    "UP t search 10.0.0.1:80 5 7 east 1000001",
    "UP t search 10.0.0.1:80 7 5 east 100",
    "UP t search 10.0.0.1:80 5 253402300800000 east 100",
    "UP t search 10.0.0.1:80 5 99999999999999999999 east 100",
    "UP t search 10.0.0.1:80 5 7 öst 100",
    "UP t search 10.0.0.1 5 7 east 100",
    "DRAIN t search 10.0.0.1:80",
    "FIND t",
    "FIND t search web east",
    "FIND t search web east 0",
  )
  expect parse(request) == Request { tag: "t", command: :malformed }
}

test "an operator's request with a bad field is malformed, and still needs an operator" {
  request = each("GONE t", "GONE t search", "GONE t search -1", "GONE t search 7 more")
  expect parse(request) == Request { tag: "t", command: :malformed, needs_operator: true }
}

test "what isn't a request is ignored" {
  expect parse(each("", "FIND", "GET / HTTP/1.1", "OK t", "ERR t malformed", "FRESH t 0")) is none
  expect parse([0xff, ' ', 't']) is none
  expect parse("FIND {"t".repeat(37)} search") is none
}

test "each field of a request is read into its place" (
  tag: Tag,
  service: Name,
  times: (UnixMs, UnixMs),
  listing: Listing,
  caller: Caller,
) {
  slot = Slot { service, address: "[fd00::1]:80" }
  place = "{tag} {service} [FD00:0::01]:80"
  stamp = Stamp { started: min(times.0, times.1), sent: max(times.0, times.1) }

  expect parse("UP {place} {stamp.started} {stamp.sent} {listing.zone} {listing.capacity}")
    == Request { tag, command: :up(Heartbeat { slot, stamp, listing }) }
  expect parse("DRAIN {place} {stamp.started}")
    == Request { tag, command: :drain(Drain { slot, started: stamp.started }) }
  expect parse("FIND {tag} {service} {caller.name} {caller.zone} {caller.enough}")
    == Request { tag, command: :find(service, caller) }
}

fn accepts_lookup(tag: Int, service: Int, caller: Int, zone: Int, enough: Int) -> Bool {
  names = [tag, service, caller, zone].map(size => "x".repeat(size))
  parse("FIND {names.join(" ")} {enough}")?.command is :find(_, _)
}

// The numbers are the sizes of the names, and then `enough`.
test accepts_lookup {
  36, 128, 128, 32, 1_000_000_000_000 => true
  37, 128, 128, 32, 1_000_000_000_000 => false
  36, 129, 128, 32, 1_000_000_000_000 => false
  36, 128, 129, 32, 1_000_000_000_000 => false
  36, 128, 128, 33, 1_000_000_000_000 => false
  36, 128, 128, 32, 1_000_000_000_001 => false
}
