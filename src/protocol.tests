test "a heartbeat is read with or without a line ending" {
  heartbeat = Heartbeat {
    slot: Slot { service: "search", address: "10.0.0.1:80" },
    stamp: Stamp { started: 5, sent: 7 },
    listing: Listing { zone: "east", capacity: 100 },
  }

  expect parse("UP t search 10.0.0.1:80 5 7 east 100{each("", "\n", "\r\n")}")
    == Request { tag: "t", command: :up(heartbeat) }
}

test "a request with a bad field is malformed" {
  request = each(
    "UP t",
    "UP t search 10.0.0.1:80 5 7 east",
    "UP t search 10.0.0.1:80 5 7 east 100 more",
    "UP t search 10.0.0.1:80 5 7 east -1",
    "UP t search 10.0.0.1:80 5 7 east 1000001",
    "UP t search 10.0.0.1:80 7 5 east 100",
    "UP t search 10.0.0.1:80 5 253402300800000 east 100",
    "UP t search 10.0.0.1:80 5 99999999999999999999 east 100",
    "UP t search 10.0.0.1:80 5 7 öst 100",
    "UP t search 10.0.0.1 5 7 east 100",
    "DRAIN t search 10.0.0.1:80",
    "FIND t",
    "FIND t search web east",
    "FIND t search web east 0",
  )
  expect parse(request) == Request { tag: "t", command: :malformed }
}

test "what isn't a request is ignored" {
  expect parse(each("", "FIND", "GET / HTTP/1.1", "OK t", "ERR t malformed", "FRESH t 0")) is none
  expect parse([0xff, ' ', 't']) is none
  expect parse("FIND {"t".repeat(37)} search") is none
}
