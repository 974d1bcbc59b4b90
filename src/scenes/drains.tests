// An instance that has drained is never offered, and its drain is saved before it's confirmed.
import tasks
import server/scenarios {
  DiskFault, move_clock, set_disk_fault, start, stored_rows, udp_connect_to, wait, write_bytes,
}
import ../main { with_new_server, with_server }
import ./helpers {
  Member, announce, find, keep_heard, now, restart, searcher, searchers, send, stop, summary,
  wait_until,
}

with scenarios

test "a drained instance isn't offered, whatever heartbeats follow" {
  with_server(() => {
    late = searcher(1).heartbeat()
    expect send(searcher(1).heartbeat()) == "OK t\n"
    expect send(searcher(1).drain()) == "OK t\n"
    expect send(late) == "ERR t drained\n"
    expect send(searcher(1).heartbeat()) == "ERR t drained\n"
    expect find() == "FRESH t 0\n"
  })
}

test "a new instance can take a drained address, and its predecessor can't disturb it" {
  with_server(() => {
    expect send(searcher(1, started: 1).drain()) == "OK t\n"
    expect send(searcher(1, started: 2).heartbeat()) == "OK t\n"
    expect send(searcher(1, started: 1).drain()) == "OK t\n"
    expect send(searcher(1, started: 1, capacity: 7).heartbeat()) == "ERR t drained\n"
    expect find() == "FRESH t 1\n10.0.0.1:80 east 100\n"

    expect send(searcher(1, started: 2).drain()) == "OK t\n"
    expect send(searcher(1, started: 1).drain()) == "OK t\n"
    expect send(searcher(1, started: 2).heartbeat()) == "ERR t drained\n"
  })
}

test "a drain is for one service, and a stale list that drains have emptied stays stale" {
  with_new_server(() => {
    t = now()
    search = searcher(1, started: t)
    mail = Member { ..search, service: "mail" }
    announce([search, mail])
    expect send(search.drain()) == "OK t\n"
    expect find() == "STALE t 0\n"
    expect find("mail") == "STALE t 1\n10.0.0.1:80 east 100\n"

    wait_until(t + 12_000)
    expect send(mail.drain()) == "OK t\n"
    wait_until(t + 30_000)
    expect send("SERVICES t") == "STALE t 0 end\n"
  })
}

test "a drain wins a race with its instance's heartbeats" {
  with_server(() => {
    requests = [searcher(1).heartbeat(), searcher(1).drain(), searcher(1, capacity: 7).heartbeat()]
    replies = simulate(only: [], () => tasks.map_index(3, i => send(requests[i], "client-{i}")))
    expect replies[1] == "OK t\n"
    expect find() == "FRESH t 0\n"
  })
}

test "a listed instance can drain even if the directory's clock has been set back" {
  with_server(() => {
    started = now()
    expect send(searcher(1, started).heartbeat()) == "OK t\n"
    move_clock(-48h)
    expect send(searcher(1, started).drain()) == "OK t\n"
    expect find() == "FRESH t 0\n"
  })
}

// ## Saving a drain

test "a confirmed drain outlasts a power failure" {
  with_server(() => {
    late = searcher(1, started: 2).heartbeat()
    expect send(searcher(1, started: 2).drain()) == "OK t\n"
    expect send(searcher(1, started: 1).drain()) == "OK t\n"

    restart(:power_failure)
    expect send(late) == "ERR t drained\n"
    expect send(searcher(1, started: 3).heartbeat()) == "OK t\n"
  })
}

test "a drain that can't be saved still takes effect, and is confirmed when a repeat is saved" {
  with_server(() => {
    expect send(searcher(1).heartbeat()) == "OK t\n"
    set_disk_fault(:full)
    expect send(searcher(1).drain()) == "ERR t unsaved\n"
    expect send(searcher(1).heartbeat()) == "ERR t drained\n"
    expect find() == "FRESH t 0\n"

    set_disk_fault(:ok)
    expect send(searcher(1).drain()) == "OK t\n"
    restart(:sigkill)
    expect send(searcher(1).heartbeat()) == "ERR t drained\n"
  })
}

test "once the disk works again, a drain that couldn't be saved is saved without a repeat" {
  fault: DiskFault = each(:full, :error)
  with_server(() => {
    set_disk_fault(fault)
    expect send(searcher(1).drain()) == "ERR t unsaved\n"
    wait(1m)

    set_disk_fault(:ok)
    wait(5s)
    restart(:power_failure)
    expect send(searcher(1).heartbeat()) == "ERR t drained\n"
  })
}

test "a slow disk doesn't hold up lookups, and a shutdown waits for it" {
  with_server(() => {
    keep_heard(searchers([1, 2, 3]), 2s)
    set_disk_fault(:slow(3s))
    expect send(searcher(1).drain(), "first") == ""
    expect send(searcher(2).drain(), "second") == ""
    expect summary(find()) == "FRESH t 1: 3"

    stop(:sigterm)
    set_disk_fault(:ok)
    start([])
    for host in [1, 2] { expect send(searcher(host).heartbeat()) == "ERR t drained\n" }
  })
}

// This runs many times, with a crash, a power loss or a disk fault at each step of the drain.
test "whatever fails, a confirmed drain is kept" {
  with_server(() => {
    late = searcher(1).heartbeat()
    reply = simulate(() => send(searcher(1).drain()))

    restart(:power_failure)
    if reply == "OK t\n" { expect send(late, "late") == "ERR t drained\n" }
  })
}

// ## Forgetting a drain

test "a drain is forgotten after twelve hours, and its late heartbeat is still refused" {
  with_new_server(() => {
    late = searcher(1).heartbeat()
    expect send(searcher(1).drain()) == "OK t\n"
    wait(11h)
    expect send(searcher(2).drain()) == "OK t\n"
    expect stored_rows("drains").size == 2

    wait(62m)
    expect stored_rows("drains").size == 1
    expect send(late) == "ERR t clock\n"
    expect send(searcher(2).heartbeat()) == "ERR t drained\n"
  })
}

test "a drain isn't forgotten while its instance sends heartbeats, or because the date jumps" {
  with_server(() => {
    expect send(searcher(1).drain()) == "OK t\n"
    for _ in 0..3 {
      wait(11h, jumps: 10)
      expect send(searcher(1).heartbeat()) == "ERR t drained\n"
    }

    move_clock(48h)
    wait(2m)
    expect send(searcher(1).heartbeat()) == "ERR t drained\n"
  })
}

test "a drain that's forgotten during a disk fault leaves the disk afterward" {
  with_new_server(() => {
    expect send(searcher(1).drain()) == "OK t\n"
    wait(11h, jumps: 2)
    set_disk_fault(:error)
    wait(2h, jumps: 2)
    wait(2m)

    set_disk_fault(:ok)
    wait(5s)
    expect stored_rows("drains").is_empty()
  })
}

// ## More drains than the limits

// Sends a drain for each of these numbered instances, and doesn't wait for the replies.
fn drain_many(first: Int, end: Int) {
  udp_connect_to("many", 8090)
  for number in first..end {
    _ = write_bytes("many", "DRAIN t s{number} 10.0.0.1:80 1", 1ms)
  }
}

test "more old drains than one sweep takes are all forgotten, and a new one is kept" {
  with_new_server(() => {
    drain_many(0, 10_001)
    wait(11h, jumps: 2)
    expect stored_rows("drains").size == 10_001
    expect send(searcher(1).drain()) == "OK t\n"

    wait(2h, jumps: 1)
    wait(2m)
    expect stored_rows("drains").size == 1
    expect send(searcher(1).heartbeat()) == "ERR t drained\n"
  })
}

test "a drain that there's no room to queue for the disk takes effect, and isn't confirmed" {
  with_new_server(() => {
    // The store tidies its files a minute after it opens. On a slow disk that blocks its core, and
    // the scene with it.
    wait(2m)
    expect send(searcher(1).heartbeat()) == "OK t\n"

    // The first drain is still being saved when 10,000 more have been sent.
    set_disk_fault(:slow(10m))
    drain_many(0, 10_001)
    expect send(searcher(1).drain()) == "ERR t unsaved\n"
    expect send(searcher(1).heartbeat()) == "ERR t drained\n"

    set_disk_fault(:ok)
    wait(10m, jumps: 10)
    wait(2s)
    expect stored_rows("drains").size == 10_002
    expect send(searcher(1).drain()) == "OK t\n"
  })
}

test "over 10,000 listed instances can wait for the disk at once, and each drain is confirmed" {
  with_new_server(() => {
    // These come too slowly to be renewed, but a mass silence keeps most of them listed.
    udp_connect_to("many", 8090)
    for number in 0..10_500 {
      _ = write_bytes("many", "UP t s{number} 10.0.0.1:80 1 {now()} east 1", 1ms)
    }

    wait(2m)
    expect send(searcher(1).heartbeat()) == "OK t\n" and stored_rows("instances").size > 10_100

    set_disk_fault(:slow(10m))
    drain_many(0, 10_500)
    expect send(searcher(1).drain(), "last") == ""

    set_disk_fault(:ok)
    wait(10m, jumps: 10)
    expect send("", "last") == "OK t\n"
  })
}
