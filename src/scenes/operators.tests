// An operator can see what's listed, and say that a silence is real.
import server/scenarios { DiskFault, set_disk_fault, wait }
import ../main { with_new_server, with_zoned_fleet }
import ./helpers {
  Member, Stop, announce, batch, batcher, find, keep_heard, long_ago, mailer, now, restart,
  searcher, send, summary, wait_until, zoned_fleet,
}

with scenarios

// ## Seeing

test "an operator sees each service" {
  with_zoned_fleet(_ => {
    expect send("SERVICES t") == "FRESH t 2 end\nmail 1 0\nsearch 9 0\n"
    expect send("SERVICES t mail") == "FRESH t 1 end\nsearch 9 0\n"
    expect send("SERVICES t search") == "FRESH t 0 end\n"
  })
}

test "an operator sees each listed instance, offered or not, and how long it has been silent" {
  with_zoned_fleet(_ => {
    announce(zoned_fleet)
    expect send("LIST t mail") == "FRESH t 1 end\n10.0.1.1:25 1700000000000 east 10 0\n"
    expect send("LIST t nothing") == "FRESH t 0 end\n"
    expect send("LIST t search banana") == "ERR t malformed\n"

    announce([Member { ..mailer, capacity: 0 }])
    wait(12.9s)
    expect send("LIST t mail") == "STALE t 1 end\n10.0.1.1:25 1700000000000 east 0 12\n"
  })
}

test "a page has as many instances as fit, and the next begins past any spelling of its last" {
  with_zoned_fleet(_ => {
    announce(batch)
    expect summary(send("LIST t batch")) == "FRESH t 12 more: 10 11 12 13 14 15 16 17 18 19 1 20"

    expect send(batcher(20).drain()) == "OK t\n"
    expect summary(send("LIST t batch [::ffff:10.0.2.20]:80"))
      == "FRESH t 13 more: 21 22 23 24 25 26 27 28 29 2 30 3 4"
    expect summary(send("LIST t batch 10.0.2.4:80")) == "FRESH t 5 end: 5 6 7 8 9"
  })
}

test "paging shows each instance that stays exactly once, while others come and go" {
  with_new_server(() => {
    stayers = List.filled_by(150, i => "10.0.0.{i + 1}:80")
    announce(stayers.map(address => Member { address, started: long_ago }))

    var seen = List<Text>()
    for round in 1..100 {
      lines = send("LIST t search {seen.last() else ""}").lines().map(line => copy line)
      seen.append(lines[1..].map(line => copy line.cut(' ').0))
      if lines[0].ends_with("end") { break }

      for host in 1..150 by 15 {
        announce([Member { address: "10.0.0.{host + round}:{round + 1}", started: long_ago }])
        leaver = Member { address: "10.0.0.{host + round - 1}:{round}", started: long_ago }
        expect send(leaver.drain()) == "OK t\n"
      }
    }

    expect seen.size > 150 and seen.filter(address => stayers.has(address)) == stayers.sorted()
  })
}

// ## Believing a silence

test "an operator can believe one service's silence, and the usual rules then end the doubt" {
  with_zoned_fleet(_ => {
    survivors = zoned_fleet[..7]
    announce(batch + zoned_fleet)
    keep_heard(survivors, 7s)
    expect send("GONE t batch {now()}") == "OK t 0\n"

    keep_heard(survivors, 5s)
    expect send("SERVICES t") == "STALE t 3 end\nbatch 30 30\nmail 1 0\nsearch 9 3\n"
    expect send("GONE t batch {now() - 10_000}") == "ERR t clock\n"
    expect send("GONE t batch {now()}") == "OK t 30\n"
    expect send("GONE t batch {now()}") == "OK t 0\n"
    expect find(zone: "north").starts_with("STALE t 3\n")

    keep_heard(survivors, 7s)
    expect send("SERVICES t") == "FRESH t 2 end\nmail 1 0\nsearch 6 0\n"
    reply = find(zone: "north")
    expect reply.starts_with("FRESH t 5\n") and not reply.contains("north")

    announce(batch[..1])
    expect find("batch") == "FRESH t 1\n10.0.2.1:80 east 100\n"
  })
}

test "a GONE frees an address for a successor whose clock is too far off to take it over" {
  with_new_server(() => {
    t = now()
    announce([searcher(1, started: t)])
    wait_until(t + 12_000)
    behind = searcher(1, started: t - 60_000, zone: "west", capacity: 50)
    expect send(behind.heartbeat(sent: now() - 30_000)) == "ERR t outdated\n"

    expect send("GONE t search {now()}") == "OK t 1\n"
    expect send(behind.heartbeat(sent: now() - 30_000)) == "OK t\n"
    expect find() == "STALE t 1\n10.0.0.1:80 west 50\n"
  })
}

test "instances that an operator has dropped stay dropped after a restart" {
  how = each(Stop.all)
  with_zoned_fleet(_ => {
    wait(10s)
    expect send("GONE t search {now()}") == "OK t 9\n"
    if how is not :sigterm { wait(5s) }
    restart(how)
    expect find() == "STALE t 0\n"
    expect find("mail", enough: 1) == "STALE t 1\n10.0.1.1:25 east 10\n"
  })
}

test "a GONE takes effect at once during a disk fault, and is saved afterward" {
  fault: DiskFault = each(:slow(3s), :full, :error)
  with_zoned_fleet(_ => {
    wait(10s)
    set_disk_fault(fault)
    expect send("GONE t search {now()}") == "OK t 9\n"
    wait(5s)

    set_disk_fault(:ok)
    wait(5s)
    restart(:power_failure)
    expect find() == "STALE t 0\n"
  })
}
