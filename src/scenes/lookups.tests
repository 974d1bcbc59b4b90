// Which instances a caller gets, and how many.
import tasks
import server/scenarios
import ../main { with_new_server, with_server }
import ./helpers {
  Member, Stop, announce, batch, batcher, find, fleet, keep_heard, long_ago, now, restart, searcher,
  send, summary, zoned_fleet,
}

with scenarios

test "an instance is offered for its own service once it has announced itself" {
  with_server(() => {
    expect find() == "FRESH t 0\n"
    expect send(searcher(1).heartbeat()) == "OK t\n"
    expect find() == "FRESH t 1\n10.0.0.1:80 east 100\n"
    expect send("FIND other billing web east 100") == "FRESH other 0\n"
  })
}

test "a caller gets the same subset from any port, and after more heartbeats" {
  with_server(() => {
    announce(fleet[..12])
    first = find()
    expect first.starts_with("FRESH t 5\n") and find(caller: "mail") != first

    announce(fleet[..12].reversed())
    expect send("FIND t search web-1 east 100", client: "another port") == first
  })
}

test "a caller spills into another zone only while its own is low" {
  with_server(() => {
    expect send(searcher(1).heartbeat()) == "OK t\n"
    expect send(searcher(2, zone: "west").heartbeat()) == "OK t\n"
    expect find() == "FRESH t 1\n10.0.0.1:80 east 100\n"

    expect send(searcher(1, capacity: 99).heartbeat()) == "OK t\n"
    expect find() == "FRESH t 2\n10.0.0.1:80 east 99\n10.0.0.2:80 west 100\n"

    expect send(searcher(1, capacity: 0).heartbeat()) == "OK t\n"
    expect find() == "FRESH t 1\n10.0.0.2:80 west 100\n"
  })
}

// ## Places

// Runs `scenario` once search and batch have been heard for 15 seconds, with the time then.
fn with_search_and_batch(scenario: fn(Int)) {
  with_new_server(() => {
    keep_heard(zoned_fleet[1..] + batch, 15s)
    scenario(now())
  })
}

test "a caller gets as many instances as it asks for, or five if it doesn't say" {
  with_search_and_batch(_ => {
    expect summary(find("batch")) == "FRESH t 5: 23 1 22 5 16"
    expect find("batch", places: 5) == find("batch")
    expect summary(find("batch", places: 2)) == "FRESH t 2: 23 1"
    expect summary(find("batch", places: 16))
      == "FRESH t 16: 23 1 22 5 16 13 6 9 4 25 26 7 12 28 27 29"
  })
}

test "asking for more places doesn't make a zone low, and a caller gets what there is" {
  with_search_and_batch(_ => {
    expect summary(find(places: 8)) == "FRESH t 3: 1 2 3"
    expect summary(find(zone: "south", places: 16)) == "FRESH t 9: 6 4 8 7 1 9 2 5 3"
    expect find("nothing", enough: 1, places: 16) == "FRESH t 0\n"
  })
}

test "a low zone spills the missing share of the caller's places" {
  with_search_and_batch(_ => {
    expect summary(find(enough: 400, places: 4)) == "FRESH t 4: 1 2 3 6"
    expect summary(find(enough: 400, places: 9)) == "FRESH t 6: 1 2 3 6 4 8"
    expect summary(find(enough: 600, places: 4)) == "FRESH t 4: 1 2 6 4"
    expect summary(find(enough: 600, places: 8)) == "FRESH t 7: 1 2 3 6 4 8 7"
  })
}

test "a nearby instance keeps one place, however few the caller asks for" {
  with_search_and_batch(_ => {
    expect summary(find(enough: 1_000_000, places: 2)) == "FRESH t 2: 1 6"
    expect summary(find(enough: 1_000_000, places: 4)) == "FRESH t 4: 1 6 4 8"
  })
}

test "a closed zone gets none of the places, unless the service has nothing elsewhere" {
  with_search_and_batch(t => {
    expect send("CLOSE t east {t}") == "OK t\n"
    expect summary(find(places: 3)) == "FRESH t 3: 6 4 8"
    expect summary(find(places: 16)) == "FRESH t 6: 6 4 8 7 9 5"
    expect summary(find("batch", places: 2)) == "FRESH t 2: 23 1"
  })
}

test "a subset of twelve only loses the instance that drains, and outlasts a restart" {
  with_search_and_batch(_ => {
    expect summary(find("batch", places: 12)) == "FRESH t 12: 23 1 22 5 16 13 6 9 4 25 26 7"
    expect send(batcher(6).drain()) == "OK t\n"
    expect summary(find("batch", places: 12)) == "FRESH t 12: 23 1 22 5 16 13 9 4 25 26 7 12"

    restart(each(Stop.all))
    expect summary(find("batch", places: 12)) == "STALE t 12: 23 1 22 5 16 13 9 4 25 26 7 12"
  })
}

test "a FIND is malformed if its places aren't from 2 to 16, or it has a further field" {
  with_search_and_batch(_ => {
    for places in ["0", "1", "17", "-2", "many", "8 8", "+8", "8.0", "99999999999999999999"] {
      expect send("FIND t batch web-1 east 100 {places}") == "ERR t malformed\n"
    }
  })
}

test "a reply that one packet can't hold is the one for fewer places, whatever its tag is" {
  with_new_server(() => {
    zones = ["europe-west-1a", "europe-west-1b"]
    announce(List.filled_by(40, i => Member {
      address: "10.100.100.{100 + i}:8080",
      started: long_ago,
      zone: zones[i % 2],
    }))

    // Each line has 39 bytes, so a short tag would leave room for a twelfth.
    fields = "search web-1 {zones[0]} 2500"
    lines = send("FIND t {fields} 11").strip_prefix("STALE t 11\n") else panic("it was cut")
    expect lines.count(zones[1]) == 3

    tag = each("t", "t".repeat(36))
    for places in 12..=16 {
      expect send("FIND {tag} {fields} {places}") == "STALE {tag} 11\n{lines}"
    }
  })
}

test "callers that ask for different places at once each get their own" {
  with_new_server(() => {
    announce(batch[..16])
    requests = ["2", "16", ""].map(places => "FIND t batch web-1 east 100 {places}")
    replies = simulate(only: [], () => tasks.map_index(3, i => send(requests[i], "client-{i}")))
    expect replies.map(reply => reply.cut('\n').0) == ["STALE t 2", "STALE t 16", "STALE t 5"]
  })
}
