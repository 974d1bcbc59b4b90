test "a heartbeat is read with or without a line ending" {
  heartbeat = Heartbeat {
    slot: Slot { service: "search", address: "10.0.0.1:80" },
    stamp: Stamp { started: 5, sent: 7 },
    listing: Listing { zone: "east", capacity: 100 },
  }

  expect parse("UP t search 10.0.0.1:80 5 7 east 100{each("", "\n", "\r\n")}")
    == Request { tag: "t", command: :up(heartbeat) }
}

test "a request with a bad field is malformed" {
  request = each(
    "UP t",
    "UP t search 10.0.0.1:80 5 7 east",
    "UP t search 10.0.0.1:80 5 7 east 100 more",
    "UP t search 10.0.0.1:80 5 7 east -1",
    "UP t search 10.0.0.1:80 5 7 east 1000001",
    "UP t search 10.0.0.1:80 7 5 east 100",
    "UP t search 10.0.0.1:80 5 253402300800000 east 100",
    "UP t search 10.0.0.1:80 5 99999999999999999999 east 100",
    "UP t search 10.0.0.1:80 5 7 öst 100",
    "UP t search 10.0.0.1 5 7 east 100",
    "DRAIN t search 10.0.0.1:80",
    "FIND t",
    "FIND t search web east",
    "FIND t search web east 0",
  )
  expect parse(request) == Request { tag: "t", command: :malformed }
}

test "an operator's request with a bad field is malformed, and still needs an operator" {
  request = each(
    "CLOSE t",
    "CLOSE t east",
    "CLOSE t öst 7",
    "OPEN t east soon",
    "OPEN t east 7 more",
    "GONE t",
    "GONE t search",
    "GONE t search -1",
    "GONE t search 7 more",
    "SERVICES t sök",
    "SERVICES t mail more",
    "ZONES t {"z".repeat(33)}",
    "ZONES t east more",
    "LIST t",
    "LIST t search 10.0.0.1",
    "LIST t search 0.0.0.0:0",
    "LIST t search 10.0.0.1:80 more",
  )
  expect parse(request) == Request { tag: "t", command: :malformed, needs_operator: true }
}

type StrayByte = u8 where it >= 0x80

test "a request is malformed wherever a byte past ASCII comes after its tag" (
  stray: StrayByte,
  others: List<u8>,
) {
  for request in [
    "UP t search [fd00::1]:80 5 7 east 100",
    "DRAIN t search 10.0.0.1:80 5",
    "FIND t search web east 100 ",
    "FIND t search web east 100 8",
    "SERVICES t ",
    "LIST t search ",
    "LIST t search 10.0.0.1:80",
    "ZONES t east",
    "CLOSE t east 7",
    "OPEN t east 7",
    "GONE t search 7",
  ] {
    intact = parse(request) else panic("not a request")
    expect intact.command is not :malformed

    bytes = request.bytes
    for at in request.cut(' ').0.size + " t ".size..=bytes.size {
      expect parse(concat([bytes[..at], [stray], others, bytes[at..]]))
        == Request { ..intact, command: :malformed }
    }
  }
}

test "what isn't a request is ignored" {
  expect parse(each("", "FIND", "GET / HTTP/1.1", "OK t", "ERR t malformed", "FRESH t 0")) is none
  expect parse([0xff, ' ', 't']) is none
  expect parse("FIND {"t".repeat(37)} search") is none
}

test "each field of a request is read into its place" (
  tag: Tag,
  service: Name,
  times: (UnixMs, UnixMs),
  listing: Listing,
  caller: Caller,
) {
  slot = Slot { service, address: "[fd00::1]:80" }
  place = "{tag} {service} [FD00:0::01]:80"
  stamp = Stamp { started: min(times.0, times.1), sent: max(times.0, times.1) }

  expect parse("UP {place} {stamp.started} {stamp.sent} {listing.zone} {listing.capacity}")
    == Request { tag, command: :up(Heartbeat { slot, stamp, listing }) }
  expect parse("DRAIN {place} {stamp.started}")
    == Request { tag, command: :drain(Drain { slot, started: stamp.started }) }
  expect parse("FIND {tag} {service} {caller.name} {caller.zone} {caller.enough}")
    == Request { tag, command: :query(:find(service, Caller { ..caller, places: 5 })) }
  expect parse("FIND {tag} {service} {caller.name} {caller.zone} {caller.enough} {caller.places}")
    == Request { tag, command: :query(:find(service, caller)) }
}

fn accepts_lookup(tag: Int, service: Int, caller: Int, zone: Int, enough: Int) -> Bool {
  names = [tag, service, caller, zone].map(size => "x".repeat(size))
  parse("FIND {names.join(" ")} {enough}")?.command is :query(:find(_, _))
}

// The numbers are the sizes of the names, and then `enough`.
test accepts_lookup {
  36, 128, 128, 32, 1_000_000_000_000 => true
  37, 128, 128, 32, 1_000_000_000_000 => false
  36, 129, 128, 32, 1_000_000_000_000 => false
  36, 128, 129, 32, 1_000_000_000_000 => false
  36, 128, 128, 33, 1_000_000_000_000 => false
  36, 128, 128, 32, 1_000_000_000_001 => false
}

// Returns the heading and the size of a reply, when the first line has `first_size` bytes and each
// of the others has 49.
fn page_of(lines: Size, first_size: Size) -> (Text, Size) {
  rows = List.filled_by(lines, at => {
    zone: Zone = "z".repeat((if at == 0 { first_size } else { 49 }) - 33)
    listed = Listed { started: 1_700_000_000_000, listing: Listing { zone, capacity: 100 } }
    Row.instance("10.0.0.1:80", listed, 1999ms)
  })

  reply = format("t", :page(Page { is_stale: false, rows }))
  (copy reply.cut('\n').0, reply.size)
}

// The tenth line makes the heading a byte longer, and `end` makes it a byte shorter.
test page_of {
  0, 49  => ("FRESH t 0 end", 14)
  10, 52 => ("FRESH t 10 end", 508)
  10, 53 => ("FRESH t 9 more", 460)
  11, 51 => ("FRESH t 10 more", 508)
  11, 52 => ("FRESH t 9 more", 459)
}
