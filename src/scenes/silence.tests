// An instance that falls silent is dropped, unless most fall silent together.
import server/scenarios { move_clock, start_command, wait }
import ../main { with_no_server, with_server }
import ./helpers { Member, announce, find, fleet, keep_heard, searcher, searchers, send, summary }

with scenarios

test "an instance that falls silent on its own is dropped, until it's heard again" {
  with_server(() => {
    keep_heard(searchers([1, 2, 3]), 2s)
    keep_heard(searchers([1, 2]), 6s)
    expect summary(find()) == "FRESH t 3: 1 2 3"

    keep_heard(searchers([1, 2]), 4s)
    expect summary(find()) == "FRESH t 2: 1 2"

    keep_heard(searchers([1, 2, 3]), 2s)
    expect summary(find()) == "FRESH t 3: 1 2 3"
  })
}

test "one service's silence is believed while most instances are heard" {
  with_server(() => {
    announce([Member { service: "billing", address: "10.0.0.9:80" }])
    keep_heard(searchers([1, 2]), 12s)
    expect find("billing") == "FRESH t 0\n"
  })
}

test "setting the clock expires nobody" {
  with_server(() => {
    keep_heard(searchers([1, 2, 3]), 2s)
    move_clock(30m)
    keep_heard(searchers([1, 2]), 2s)
    expect summary(find()) == "FRESH t 3: 1 2 3"
  })
}

// ## A mass silence

test "in an outage the last known list is served as stale, and a ragged recovery drops nobody" {
  with_server(() => {
    keep_heard(searchers([1, 2, 3, 4, 5]), 2s)
    keep_heard(searchers([3, 4, 5]), 2s)
    before = find()
    expect before.starts_with("FRESH t 5\n")

    wait(1h)
    expect find() == before.replace("FRESH", "STALE")

    keep_heard(searchers([1]), 2s)
    keep_heard(searchers([1, 2, 3]), 2s)
    expect find() == before.replace("FRESH", "STALE")

    keep_heard(searchers([1, 2, 3, 4, 5]), 4s)
    expect find() == before
  })
}

// A long pause overflows the socket's buffer, which keeps only some instances' heartbeats. Here
// that's the first `buffered` of five.
test "a pause of the server itself counts as a mass silence, whatever it reads first" {
  buffered = each(0..=5)
  with_no_server(() => {
    server = start_command("--listen 127.0.0.1:8090")
    wait(6s)
    keep_heard(searchers([1, 2, 3, 4, 5]), 8s)

    server.signal(:stop)
    expect send("FIND t mail web east 1", "early caller") == ""
    for host in 1..=buffered { expect send(searcher(host).heartbeat(), "buffered") == "" }
    wait(10s)
    server.signal(:cont)

    expect send("", "early caller") == "STALE t 0\n"
    wait(1s)
    expect summary(find()) == "STALE t 5: 4 1 2 5 3"

    keep_heard(searchers([1, 2, 3, 4, 5]), 6s)
    expect summary(find()) == "FRESH t 5: 4 1 2 5 3"
  })
}

test "a stale list leaves out an instance that drains, and takes in a new one" {
  with_server(() => {
    keep_heard(searchers([1, 2, 3]), 2s)
    wait(1m)
    expect send(searcher(2).drain()) == "OK t\n"
    expect send(searcher(4).heartbeat()) == "OK t\n"
    expect summary(find()) == "STALE t 3: 4 1 3"
  })
}

test "a mass silence is believed once the survivors have been heard for ten minutes" {
  with_server(() => {
    keep_heard(searchers([1, 2, 3]), 2s)
    keep_heard(searchers([1]), 10m)
    expect summary(find()) == "STALE t 3: 1 2 3"

    keep_heard(searchers([1]), 10s)
    expect summary(find()) == "FRESH t 1: 1"
  })
}

test "an outage isn't believed just because an earlier loss has lasted ten minutes" {
  with_server(() => {
    announce(fleet[..4].map(member => Member { ..member, service: "lost" }))
    keep_heard(searchers([1, 2, 3]), 9m + 40s)
    keep_heard(searchers([1]), 10m)
    expect summary(find()) == "STALE t 3: 1 2 3"

    keep_heard(searchers([1]), 10s)
    expect summary(find()) == "FRESH t 1: 1"
  })
}

test "instances that crash one at a time don't keep the list stale past the ten minutes" {
  with_server(() => {
    keep_heard(searchers([1, 2, 3, 4, 5, 6, 7]), 2s)
    for minute in 0..12 {
      keep_heard(searchers([1, 2, 3, 10 + minute]), 2s)
      keep_heard(searchers([1, 2, 3]), 58s)
    }

    expect summary(find()) == "FRESH t 3: 1 2 3"
  })
}
