// Which datagrams are read, and which are refused or ignored for what they say or who sent them.
import server/scenarios { stored_rows, wait }
import ../main { with_new_server, with_server }
import ./helpers { announce, find, keep_heard, latin1, now, searcher, searchers, send, summary }

with scenarios

test "a request may have any spacing and leading zeros, in up to 508 bytes" {
  with_new_server(() => {
    t = now()
    expect send("UP t search 10.0.0.1:80 {t} {t} east 0100") == "OK t\n"
    expect send(" UP\tt  search 10.0.0.1:80 {t} {t} east 0100 ") == "OK t\n"

    lookup = "FIND t search web-1 east 100"
    for request in [lookup, "{lookup} 02", lookup.pad_end(508)] {
      expect send(request) == "STALE t 1\n10.0.0.1:80 east 100\n"
    }

    expect send(lookup.pad_end(509)) == ""
  })
}

test "case matters in a command, a service's name and a zone's name" {
  with_new_server(() => {
    t = now()
    announce([searcher(1, started: t), searcher(2, started: t, zone: "East")])
    expect send("find t search web-1 east 100") == ""
    expect find("Search") == "STALE t 0\n"
    expect send("CLOSE t East {t}") == "OK t\n"
    expect find(zone: "East") == "STALE t 1\n10.0.0.1:80 east 100\n"
  })
}

test "a malformed request is refused, and other datagrams get no reply" {
  with_server(() => {
    expect send("UP t search") == "ERR t malformed\n"
    expect send("ERR t malformed") == ""
    expect send("FIND t search web east 100{" ".repeat(500)}") == ""
    expect find() == "FRESH t 0\n"
  })
}

test "a request with a byte that isn't UTF-8 is malformed, unless that's in its command or tag" {
  with_new_server(() => {
    t = now()
    for request in [
      "FIND t batch café east 100",
      "FIND t batch web-1 east 100 ½",
      "UP t search 10.0.0.1:80 {t} {t} zürich 100",
      "DRAIN t sé 10.0.0.1:80 {t}",
      "CLOSE t zürich {t}",
    ] {
      expect send(latin1(request)) == "ERR t malformed\n"
    }

    for request in ["FIND té batch web-1 east 100", "FéND t batch web-1 east 100"] {
      expect send(latin1(request)) == ""
    }

    expect send("SERVICES t") == "STALE t 0 end\n" and send("ZONES t") == "STALE t 0 end\n"
    expect stored_rows("drains").is_empty()
  })
}

test "the broadcast address is malformed, and others that end in 255 aren't" {
  with_new_server(() => {
    t = now()
    for address in ["255.255.255.255:80", "[::ffff:255.255.255.255]:443"] {
      expect send("UP t search {address} {t} {t} east 100") == "ERR t malformed\n"
      expect send("DRAIN t search {address} {t}") == "ERR t malformed\n"
      expect send("LIST t search {address}") == "ERR t malformed\n"
    }

    expect send("UP t search 10.0.0.255:80 {t} {t} east 100") == "OK t\n"
    expect find() == "STALE t 1\n10.0.0.255:80 east 100\n"
  })
}

// ## Who may ask

fn operator_requests() -> List<Text> {
  [
    "SERVICES t",
    "LIST t search",
    "ZONES t",
    "CLOSE t east {now()}",
    "OPEN t west {now()}",
    "GONE t search {now()}",
    "CLOSE t",
    "GONE t",
    "CLOSE t east 1",
    "GONE t search 1",
  ]
}

test "a sender outside the allowed networks is ignored" {
  with_new_server(options: ["--allow", "10.0.0.0/8"], () => {
    for request in [searcher(1).heartbeat(), searcher(1).drain(), "FIND t search web east 100"] {
      expect send(request) == ""
    }

    expect stored_rows("drains").is_empty()
  })
}

test "one --allow can name several networks" {
  with_new_server(options: ["--allow", "127.0.0.0/8,10.0.0.0/8"], () => {
    expect find() == "STALE t 0\n"
  })
}

test "a sender who isn't an operator is forbidden their requests, before any other refusal" {
  with_new_server(options: ["--operators", "10.9.0.0/16"], () => {
    keep_heard(searchers([1, 2]), 2s)
    expect send(searcher(3, zone: "west").heartbeat()) == "OK t\n"
    wait(12s)
    for request in operator_requests() { expect send(request) == "ERR t forbidden\n" }
    expect send(latin1("CLOSE t zürich {now()}")) == "ERR t forbidden\n"

    expect send(searcher(2).drain()) == "OK t\n"
    expect send("UP t") == "ERR t malformed\n"
    expect stored_rows("zones").is_empty()
    expect summary(find()) == "STALE t 1: 1"
  })
}

test "an operator outside the allowed networks is ignored" {
  with_new_server(options: ["--allow", "10.0.0.0/8"], () => {
    for request in operator_requests() { expect send(request) == "" }
  })
}
