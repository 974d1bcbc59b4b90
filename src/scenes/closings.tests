// An operator can close a zone, and open it again.
import tasks
import server/scenarios { DiskFault, set_disk_fault, stored_rows, wait }
import ../main { with_new_server, with_zoned_fleet }
import ./helpers {
  Stop, announce, find, keep_heard, mailer, now, restart, searcher, send, start_after, stop,
  summary, zoned_fleet, zoned_searcher,
}

with scenarios

test "lookups avoid closed zones, unless their service has nothing elsewhere" {
  with_zoned_fleet(t => {
    expect summary(find()) == "FRESH t 3: 1 2 3"
    expect summary(find(zone: "west")) == "FRESH t 3: 6 4 5"
    expect send("CLOSE t east {t}") == "OK t\n"
    expect summary(find()) == "FRESH t 5: 6 4 8 7 9"
    expect summary(find(zone: "west")) == "FRESH t 3: 6 4 5"
    expect find("mail", zone: "west", enough: 1) == "FRESH t 1\n10.0.1.1:25 east 10\n"

    expect send("CLOSE t west {t}") == "OK t\n"
    expect summary(find()) == "FRESH t 3: 8 7 9"
    expect send("CLOSE t north {t}") == "OK t\n"
    expect summary(find()) == "FRESH t 3: 1 2 3"
  })
}

test "a zone's latest order wins, and 1,000 zones are remembered" {
  with_zoned_fleet(t => {
    expect send("CLOSE t east {t + 2}") == "OK t\n"
    for sent in [t + 1, t + 2] { expect send("OPEN t east {sent}") == "ERR t outdated\n" }
    expect send("CLOSE t east {t + 2}") == "OK t\n"
    expect send("OPEN t east {t + 3}") == "OK t\n"
    expect send("CLOSE t east {t + 2}") == "ERR t outdated\n"

    expect send("OPEN t west {t + 5}") == "OK t\n"
    expect send("CLOSE t west {t + 4}") == "ERR t outdated\n"
    restart(:power_failure)
    expect send("CLOSE t west {t + 4}") == "ERR t outdated\n"
    expect send("CLOSE t west {t - 2h.ms()}") == "ERR t clock\n"

    for number in 1..=998 { expect send("CLOSE t z{number} {t}") == "OK t\n" }
    for verb in ["CLOSE", "OPEN"] { expect send("{verb} t north {t}") == "ERR t full\n" }
    expect send("CLOSE t north 1") == "ERR t clock\n"
    expect send("CLOSE t east {t + 9}") == "OK t\n"
  })
}

test "an OPEN from the future blocks an earlier CLOSE, and ZONES doesn't show its date" {
  with_new_server(() => {
    future = now() + 3_000_000
    expect send("OPEN t east {future}") == "OK t\n"
    expect send("CLOSE t east {now()}") == "ERR t outdated\n"
    expect send("ZONES t") == "STALE t 0 end\n"

    expect send("CLOSE t east {future}") == "OK t\n"
    expect send("ZONES t") == "STALE t 1 end\neast {future}\n"
  })
}

test "an operator sees the closed zones, and not the opened ones" {
  with_zoned_fleet(t => {
    expect send("ZONES t") == "FRESH t 0 end\n"
    expect send("CLOSE t east {t}") == "OK t\n" and send("OPEN t north {t}") == "OK t\n"
    expect send("ZONES t") == "FRESH t 1 end\neast {t}\n"

    expect send("CLOSE t West {t + 1}") == "OK t\n"
    expect send("ZONES t") == "FRESH t 2 end\nWest {t + 1}\neast {t}\n"
    expect send("ZONES t a") == "FRESH t 1 end\neast {t}\n"
  })
}

test "instances still come and go in a closed zone" {
  with_zoned_fleet(t => {
    expect send("CLOSE t east {t}") == "OK t\n"
    expect send(zoned_searcher(1).drain()) == "OK t\n"
    keep_heard([mailer] + zoned_fleet[3..] + [zoned_searcher(10)], 12s)
    expect summary(find()) == "FRESH t 5: 6 4 8 7 9"
    expect summary(send("LIST t search")) == "FRESH t 8 end: 10 3 4 5 6 7 8 9"

    expect send("OPEN t east {t + 1}") == "OK t\n"
    expect summary(find()) == "FRESH t 2: 10 3"
  })
}

test "an opened zone is forgotten after twelve hours, and its late closing is still refused" {
  with_new_server(() => {
    t = now()
    expect send("CLOSE t east {t}") == "OK t\n" and send("OPEN t west {t}") == "OK t\n"
    wait(11h + 58m, jumps: 10)
    expect stored_rows("zones").size == 2

    wait(4m)
    expect stored_rows("zones").size == 1
    expect send("CLOSE t west {t - 1}") == "ERR t clock\n"
    restart(:power_failure)
    expect send("ZONES t") == "STALE t 1 end\neast {t}\n"
  })
}

// ## Saving a closing

test "a closing outlasts a crash, and a discarded list" {
  how = each(Stop.all)
  with_zoned_fleet(t => {
    expect send("CLOSE t east {t}") == "OK t\n"
    restart(how)
    expect summary(find()) == "STALE t 5: 6 4 8 7 9"

    stop(:sigterm)
    start_after(70m)
    expect send("SERVICES t") == "STALE t 0 end\n"
    expect send("ZONES t") == "STALE t 1 end\neast {t}\n"
    keep_heard(zoned_fleet, 8s)
    expect summary(find()) == "FRESH t 5: 6 4 8 7 9"
  })
}

test "a closing that can't be saved takes effect, isn't confirmed, and is saved later" {
  fault: DiskFault = each(:full, :error)
  is_repeated = each(true, false)
  with_zoned_fleet(t => {
    set_disk_fault(fault)
    for _ in 0..2 { expect send("CLOSE t east {t}") == "ERR t unsaved\n" }
    expect summary(find()) == "FRESH t 5: 6 4 8 7 9"

    set_disk_fault(:ok)
    if is_repeated { expect send("CLOSE t east {t}") == "OK t\n" } else { wait(3s) }
    restart(:power_failure)
    expect summary(find()) == "STALE t 5: 6 4 8 7 9"
  })
}

test "on a slow disk a closing takes effect at once, and neither it nor a repeat is confirmed early" {
  with_zoned_fleet(t => {
    announce(zoned_fleet)
    set_disk_fault(:slow(5s))
    for client in ["first", "repeat"] { expect send("CLOSE t east {t}", client) == "" }
    expect summary(find()) == "FRESH t 5: 6 4 8 7 9"

    set_disk_fault(:ok)
    wait(10s)
    for client in ["first", "repeat"] { expect send("", client) == "OK t\n" }
  })
}

// This runs many times, with a crash, a power loss or a disk fault at each step of the saves.
test "whatever fails while operators race, the latest order is kept if it was confirmed" {
  (winner, loser) = each(("CLOSE", "OPEN"), ("OPEN", "CLOSE"))
  with_new_server(() => {
    t = now()
    expect send("{loser} t east {t}") == "OK t\n"
    requests = ["{loser} t east {t + 1}", "{winner} t east {t + 2}", searcher(1).drain()]
    replies = simulate(() => {
      raced = tasks.map_index(3, i => send(requests[i], "client-{i}"))
      [raced[1], send(requests[1], "repeat")]
    })

    restart(:power_failure)
    if replies.has("OK t\n") {
      expect send(requests[0]) == "ERR t outdated\n"
      expect send("ZONES t").contains("east") == (winner == "CLOSE")
    }
  })
}
