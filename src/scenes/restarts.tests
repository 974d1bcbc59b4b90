// The list outlasts a restart, unless it's too old.
import tasks
import server/scenarios {
  DiskFault, count_writes_containing, move_clock, run_command, set_disk_fault, start_command,
  stored_rows, wait,
}
import ../main { with_new_server, with_server }
import ./helpers {
  Member, Stop, announce, find, fleet, keep_heard, mailer, now, restart, searcher, searchers, send,
  start_after, stop, summary, wait_until,
}

with scenarios

// Runs `scenario` once the fleet has been heard for 15 seconds, with the lines that web-1 then
// gets.
fn with_fleet(scenario: fn(Text)) {
  with_new_server(() => {
    keep_heard(fleet, 14s)
    wait(1s)
    five = find().strip_prefix("FRESH t 5\n") else panic("the fleet isn't trusted")
    scenario(five)
  })
}

fn first_host(lines: Str) -> Int {
  lines.trim_prefix("10.0.0.").cut(':').0.to_int() else panic("not an instance's line")
}

// ## Starting with no list

test "replies are stale just after a restart, when the list may be incomplete" {
  with_server(() => {
    restart(:sigkill)
    keep_heard(searchers([1]), 4s)
    expect summary(find()) == "STALE t 1: 1"

    keep_heard(searchers([1]), 2s)
    expect summary(find()) == "FRESH t 1: 1"
  })
}

test "a restart during an outage doesn't make an empty list fresh" {
  with_server(() => {
    restart(:sigkill)
    wait(1h)
    expect find() == "STALE t 0\n"

    keep_heard(searchers([1]), 2s)
    expect summary(find()) == "STALE t 1: 1"

    keep_heard(searchers([1, 2, 3]), 4s)
    expect summary(find()) == "FRESH t 3: 1 2 3"
  })
}

// ## Keeping the list

test "a restart of a healthy directory changes nobody's instances" {
  how = each(Stop.all)
  with_fleet(five => {
    restart(how)
    started = now()
    expect find() == "STALE t 5\n{five}"

    for _ in 0..3 {
      for members in fleet.chunks(6) {
        announce(members)
        expect find().cut('\n').1 == five
      }
    }

    wait_until(started + 7000)
    expect find() == "FRESH t 5\n{five}"
  })
}

test "after a restart in a partial outage, the list is kept for another ten minutes" {
  with_fleet(five => {
    keep_heard(searchers([1, 2, 3]), 12s)
    restart(:sigterm)
    keep_heard(searchers([1, 2, 3]), 12s)
    expect find() == "STALE t 5\n{five}"

    keep_heard(searchers([1, 2, 3]), 9m - 12s)
    expect find() == "STALE t 5\n{five}"

    keep_heard(searchers([1, 2, 3]), 2m)
    expect summary(find()) == "FRESH t 3: 1 2 3"
  })
}

test "restarts in a long outage keep the list" {
  with_fleet(five => {
    wait(2h)
    for _ in 0..2 { restart(:sigkill) }
    expect find() == "STALE t 5\n{five}"

    wait(20m)
    expect find() == "STALE t 5\n{five}"
  })
}

test "an instance whose drain was confirmed just before a crash isn't restored" {
  how: Stop = each(:sigkill, :power_failure)
  with_fleet(five => {
    host = first_host(five)
    late = searcher(host).heartbeat()
    expect send(searcher(host).drain()) == "OK t\n"
    restart(how)

    reply = find()
    expect reply.starts_with("STALE t 5\n{five.cut('\n').1 else panic("five lines")}")
    expect not reply.contains("10.0.0.{host}:80")
    expect send(late) == "ERR t drained\n"
  })
}

test "an instance that dies during a restart is dropped, and stays dropped" {
  with_fleet(five => {
    dead = first_host(five)
    restart(:sigterm)
    expect find() == "STALE t 5\n{five}"

    keep_heard(fleet.filter(member => member != searcher(dead)), 12s)
    reply = find()
    expect reply.starts_with("FRESH t 5\n") and not reply.contains("10.0.0.{dead}:80")

    restart(:sigterm)
    expect find() == reply.replace("FRESH", "STALE")
  })
}

test "an instance is restored with its latest zone, capacity and start" {
  with_fleet(_ => {
    expect send(searcher(1, zone: "west", capacity: 7).heartbeat()) == "OK t\n"
    expect send(searcher(2, started: 5).heartbeat()) == "OK t\n"
    keep_heard(fleet[2..], 6s)
    restart(:sigkill)

    expect find(zone: "west", enough: 1) == "STALE t 1\n10.0.0.1:80 west 7\n"
    expect send(searcher(1, started: 0).heartbeat()) == "ERR t outdated\n"
    expect send(searcher(2, started: 4).heartbeat()) == "ERR t outdated\n"
  })
}

test "a drained instance isn't restored once its drain is forgotten" {
  was_saved = each(true, false)
  with_new_server(() => {
    keep_heard(searchers([1, 2]), 2s)
    if not was_saved { set_disk_fault(:error) }
    expect send(searcher(1).drain()) == if was_saved { "OK t\n" } else { "ERR t unsaved\n" }
    wait(13h, jumps: 10)

    set_disk_fault(:ok)
    wait(5s)
    expect stored_rows("drains").is_empty()
    restart(:power_failure)
    expect summary(find()) == "STALE t 1: 2"
  })
}

test "a heartbeat that changes nothing writes nothing" {
  with_server(() => {
    keep_heard(searchers([1]), 2s)
    writes = count_writes_containing("")
    expect count_writes_containing("10.0.0.1:80") == 1

    keep_heard(searchers([1]), 40s)
    expect count_writes_containing("") == writes
  })
}

// ## Disk faults

test "an instance that arrives during a disk fault is offered at once, and saved afterward" {
  fault: DiskFault = each(:slow(20s), :full, :error)
  with_fleet(_ => {
    set_disk_fault(fault)
    for second in 0..13 {
      if second == 10 { set_disk_fault(:ok) }
      announce([Member { ..mailer, started: 1 }])
      expect find("mail", enough: 1) == "FRESH t 1\n10.0.1.1:25 east 10\n"
      keep_heard(fleet, 2s)
    }

    restart(:sigkill)
    expect find("mail", enough: 1) == "STALE t 1\n10.0.1.1:25 east 10\n"
  })
}

test "an instance that came and went while saves were failing isn't restored" {
  how = each(Stop.all)
  with_server(() => {
    keep_heard(searchers([1, 2]), 2s)
    set_disk_fault(:error)
    keep_heard(searchers([1, 2, 3]), 2s)
    keep_heard(searchers([1, 2]), 12s)

    set_disk_fault(:ok)
    keep_heard(searchers([1, 2]), 4s)
    restart(how)
    expect summary(find()) == "STALE t 2: 1 2"
  })
}

test "SIGTERM saves the changes that a disk fault has held back" {
  with_server(() => {
    keep_heard(searchers([1, 2]), 2s)
    set_disk_fault(:error)
    expect send(searcher(1).drain()) == "ERR t unsaved\n"
    keep_heard(searchers([2, 3]), 2s)

    set_disk_fault(:ok)
    restart(:sigterm)
    expect summary(find()) == "STALE t 2: 2 3"
  })
}

// This runs many times, with a crash, a power loss or a disk fault at each step of the saves.
test "whatever fails, the list is kept, and a confirmed drain's instance stays off it" {
  with_new_server(() => {
    keep_heard(searchers([1, 2]), 2s)
    replies = simulate(() => {
      requests = [
        searcher(1, capacity: 7).heartbeat(),
        searcher(1).drain(),
        searcher(2, capacity: 7).heartbeat(),
      ]
      sent = tasks.map_index(3, i => send(requests[i], "client-{i}"))
      wait(1s)
      sent
    })

    restart(:power_failure)

    // If both are listed, their order depends on which capacities were saved.
    listed = summary(find())
    has_both = listed == "STALE t 2: 1 2" or listed == "STALE t 2: 2 1"
    expect listed == "STALE t 1: 2" or (has_both and replies[1] != "OK t\n")
  })
}

// ## A list that's too old

test "the list is discarded after an hour's downtime, and the drains are kept" {
  how = each(Stop.all)
  (downtime, is_kept) =
    each((-48h, true), (50m, true), (59m, true), (62m, false), (70m, false), (24h * 365, false))
  with_fleet(five => {
    expect not five.contains("10.0.0.1:80") and send(searcher(1).drain()) == "OK t\n"
    wait(55s)
    stop(how)
    start_after(downtime)
    for _ in 0..2 {
      expect find() == if is_kept { "STALE t 5\n{five}" } else { "STALE t 0\n" }
      expect send(searcher(1).heartbeat()) == "ERR t drained\n"
      restart(how)
    }
  })
}

test "a discarded list doesn't come back when the clock is set back" {
  with_fleet(_ => {
    stop(:sigkill)
    start_after(70m)
    stop(:power_failure)
    start_after(-70m)
    expect find() == "STALE t 0\n"
  })
}

test "a discarded list doesn't come back if the disk was failing at the start" {
  with_fleet(_ => {
    stop(:sigkill)
    set_disk_fault(:full)
    start_after(70m)
    expect find() == "STALE t 0\n"
    keep_heard(searchers([31]), 2s)

    set_disk_fault(:ok)
    expect send(searcher(32).drain()) == "OK t\n"
    keep_heard(searchers([31, 33]), 6s)
    restart(:power_failure)
    expect summary(find()) == "STALE t 2: 31 33"
  })
}

test "short downtimes don't add up to a list that's too old, however brief the runs between them" {
  with_fleet(five => {
    for _ in 0..3 {
      stop(:power_failure)
      start_after(50m)
    }

    expect find() == "STALE t 5\n{five}"
  })
}

test "setting the clock while the directory runs doesn't count toward its downtime" {
  jump = each(-3h, 3h)
  downtime = each(50m, 70m)
  with_fleet(five => {
    move_clock(jump)
    wait(5s)
    stop(:sigkill)
    start_after(downtime)
    expect find() == if downtime < 1h { "STALE t 5\n{five}" } else { "STALE t 0\n" }
  })
}

test "a start that can't listen doesn't stop the list from getting too old" {
  with_fleet(_ => {
    stop(:sigkill)
    move_clock(50m)
    squatter = start_command("--listen 127.0.0.1:8090 --data other")
    wait(1s)
    expect run_command("--listen 127.0.0.1:8090").exit_code == 1

    squatter.signal(:kill)
    start_after(20m)
    expect find() == "STALE t 0\n"
  })
}
