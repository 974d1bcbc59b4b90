// Which heartbeat holds an address, when several claim it.
import server/scenarios { wait }
import ../main { with_new_server, with_server }
import ./helpers { Member, Stop, find, long_ago, now, restart, searcher, send, wait_until }

with scenarios

test "an instance appears once, however it spells its address and wherever it moves" {
  with_server(() => {
    expect send(searcher(1).heartbeat()) == "OK t\n"
    expect send("UP t search [::FFFF:a00:1]:80 1 {now()} west 7") == "OK t\n"
    expect find() == "FRESH t 1\n10.0.0.1:80 west 7\n"
  })
}

test "a late heartbeat doesn't undo a newer one" {
  with_server(() => {
    late = searcher(1, started: 5, capacity: 1).heartbeat()
    wait(1s)
    expect send(searcher(1, started: 5, capacity: 2).heartbeat()) == "OK t\n"
    expect send(late) == "ERR t outdated\n"
    expect send(searcher(1, started: 4, capacity: 3).heartbeat()) == "ERR t outdated\n"
    expect find() == "FRESH t 1\n10.0.0.1:80 east 2\n"
  })
}

test "an instance whose clock is far off is refused, and doesn't shut out its successor" {
  with_server(() => {
    future = now() + 2h.ms()
    expect send(searcher(1).heartbeat(sent: now() / 1000)) == "ERR t clock\n"
    expect send(searcher(1, started: future).heartbeat(sent: future)) == "ERR t clock\n"
    expect send(searcher(1, started: future).drain()) == "ERR t clock\n"
    expect send(searcher(1, started: now()).heartbeat()) == "OK t\n"
  })
}

// ## Successors

// Has the address of `searcher(1)`, and a zone and a capacity that tell it apart.
fn successor(started: Int) -> Member { searcher(1, started, zone: "west", capacity: 50) }

test "a crashed instance whose clock was ahead only keeps its successor out for 10 seconds" {
  with_new_server(() => {
    t = now()
    ahead = searcher(1, started: t + 120_000)
    expect send(ahead.heartbeat(sent: ahead.started)) == "OK t\n"
    for second in 1..20 by 2 {
      wait_until(t + 1000 * second)
      expect send(successor(started: t + 1000).heartbeat())
        == if second <= 9 { "ERR t outdated\n" } else { "OK t\n" }

      wait_until(t + 1000 * (second + 1))
      if second == 11 { expect find() == "STALE t 1\n10.0.0.1:80 west 50\n" }
    }

    expect find() == "FRESH t 1\n10.0.0.1:80 west 50\n"
    restart(each(Stop.all))
    expect send("LIST t search") == "STALE t 1 end\n10.0.0.1:80 {t + 1000} west 50 0\n"
  })
}

test "a restart starts a crashed predecessor's 10 seconds of silence again" {
  with_new_server(() => {
    t = now()
    ahead = searcher(1, started: t + 120_000)
    expect send(ahead.heartbeat(sent: ahead.started)) == "OK t\n"
    wait_until(t + 12_000)
    restart(:sigterm)

    restarted = now()
    wait_until(restarted + 8000)
    expect send(successor(started: t).heartbeat()) == "ERR t outdated\n"
    wait_until(restarted + 12_000)
    expect send(successor(started: t).heartbeat()) == "OK t\n"
  })
}

test "a drained instance whose clock was ahead keeps its successor out for more than 10 seconds" {
  with_new_server(() => {
    t = now()
    ahead = searcher(1, started: t + 120_000)
    expect send(ahead.heartbeat(sent: ahead.started)) == "OK t\n"
    expect send(ahead.drain()) == "OK t\n"
    for second in 1..20 by 2 {
      wait_until(t + 1000 * second)
      expect send(successor(started: t + 1000).heartbeat()) == "ERR t drained\n"
    }

    wait_until(t + 20_000)
    expect find() == "STALE t 0\n"
  })
}

test "only a heartbeat that has just been sent takes a silent instance's place" {
  with_new_server(() => {
    t = now()
    first = searcher(1, started: long_ago).heartbeat(sent: t)
    expect send(first) == "OK t\n"
    wait_until(t + 2000)
    expect send(searcher(1, started: long_ago, capacity: 0).heartbeat(sent: t + 2000)) == "OK t\n"

    wait_until(t + 20_000)
    expect send(first) == "ERR t outdated\n"
    earlier = successor(started: 1_600_000_000_000)
    for skew in [-6000, 6000] {
      expect send(earlier.heartbeat(sent: now() + skew)) == "ERR t outdated\n"
    }

    expect find() == "STALE t 0\n"
    expect send(earlier.heartbeat(sent: now() - 4000)) == "OK t\n"
    expect find() == "STALE t 1\n10.0.0.1:80 west 50\n"
  })
}
