// These tests run the real main on a simulated network and clock. So do those in scenes/.
import tasks
import server/scenarios {
  DiskFault, checkpoint, count_writes_containing, read_file_bytes, run_command, set_disk_fault,
  start, stored_rows, wait, write_file,
}
import ./instance { Listed, Listing, Record, Slot }
import ./saved
import ./scenes/helpers {
  Stop, announce, find, keep_heard, mailer, now, restart, searcher, searchers, send, start_after,
  stop, summary, zoned_fleet, zoned_searcher,
}

with scenarios

// Runs `scenario` on a server that has heard nothing and saved nothing.
pub fn with_new_server(options: [Str] = [], scenario: fn()) {
  scenarios.run(main, settings: ["--listen", "127.0.0.1:8090"] + options, scenario)
}

// Runs `scenario` on a machine where it has to start the program itself.
pub fn with_no_server(scenario: fn()) { scenarios.run(main, autostart: false, scenario) }

// Runs `scenario` once the server trusts its list, which is empty again after one instance has come
// and gone.
pub fn with_server(scenario: fn()) {
  with_new_server(() => {
    keep_heard(searchers([99]), 6s)
    expect send(searcher(99).drain()) == "OK t\n"
    scenario()
  })
}

// Saves what a build that accepted the broadcast address could have, and then starts on that.
fn main_on_broadcast_data() -> u8 {
  listed = Listed { started: 2, listing: Listing { zone: "east", capacity: 100 } }
  records = Map.of_pairs([
    (Slot { service: "search", address: "10.0.0.1:80" }, Record { listed }),
    (Slot { service: "search", address: "255.255.255.255:80" }, Record { listed, drained: 1 }),
    (Slot { service: "search", address: "255.255.255.255:81" }, Record { listed }),
  ])
  save_records(records) catch _ { panic("couldn't save the old data") }
  main()
}

fn save_records(records: Map<Slot, Record>) {
  with saved_state.Store = database.open_in("data") {
    database.upkeep().run(() => saved.save(records, orders: none, discards_list: false))
  }
}

test "data that has the broadcast address opens, and nobody is sent there" {
  scenarios.run(main_on_broadcast_data, settings: ["--listen", "127.0.0.1:8090"], () => {
    expect find() == "STALE t 1\n10.0.0.1:80 east 100\n"
    expect send("LIST t search") == "STALE t 1 end\n10.0.0.1:80 2 east 100 0\n"

    wait(2s)
    expect stored_rows("instances").size == 1 and stored_rows("drains").size == 1
  })
}

test "the server stops cleanly when it's told to" {
  with_server(() => {
    since = checkpoint()
    stop(:sigterm)
    expect since.exit_codes() == [0] and now() - since.at < 1000
  })
}

// ## Exit codes

test "a bad option exits with 2, and is named" {
  (arguments, complaint) = each(
    ("", "--listen is needed"),
    ("--listen nowhere", "--listen has to be"),
    ("--listen 127.0.0.1:8090 --loud", "--loud"),
    ("--listen 127.0.0.1:8090 --allow 10.0.0.0/8,lan", "--allow has lan"),
    ("--listen 127.0.0.1:8090 --allow 10.1.2.3/8", "--allow has 10.1.2.3/8"),
    ("--listen 127.0.0.1:8090 --allow ''", "--allow has no networks"),
    ("--listen 127.0.0.1:8090 --operators banana", "--operators has banana"),
    ("--listen 127.0.0.1:8090 --operators ''", "--operators has no networks"),
  )
  with_no_server(() => {
    ended = run_command(arguments)
    expect ended.exit_code == 2 and ended.stderr.contains(complaint) and ended.stdout == ""
  })
}

test "an option that's given twice exits with 2, is named, and leaves the disk alone" {
  (option, arguments) = each(
    ("--allow", "--allow 127.0.0.0/8 --allow 10.0.0.0/8"),
    ("--allow", "--allow=127.0.0.0/8 --data other --allow 127.0.0.0/8"),
    ("--operators", "--operators 127.0.0.0/8 --operators 10.0.0.0/8"),
    ("--listen", "--listen 127.0.0.1:8091"),
    ("--listen", "--listen 127.0.0.1:8090"),
    ("--data", "--data data --data other"),
  )
  with_no_server(() => {
    ended = run_command("--listen 127.0.0.1:8090 {arguments}")
    expect ended.exit_code == 2 and ended.stdout == ""
    expect ended.stderr.lines()[0].contains(option)
    expect count_writes_containing("") == 0
  })
}

test "a second server exits with 3 for data in use or 1 for a port, and the first carries on" {
  with_server(() => {
    expect run_command("--listen 127.0.0.1:8091").exit_code == 3
    expect run_command("--listen 127.0.0.1:8090 --data other").exit_code == 1
    expect send(searcher(1).drain()) == "OK t\n"

    restart(:sigkill)
    expect send(searcher(1).heartbeat()) == "ERR t drained\n"
  })
}

test "a socket that fails exits with 1, after saving the drains that it received" {
  failure: Udp.receive = each(:closed, :malformed)
  with_server(() => {
    set_disk_fault(:slow(5s))
    expect send(searcher(1).drain(), "first") == ""
    expect send(searcher(2).drain(), "second") == ""

    since = checkpoint()
    Udp.receive.answer_next(failure)
    wait(30s)
    expect since.exit_codes() == [1] and since.was_logged("the socket failed")

    set_disk_fault(:ok)
    start([])
    for host in [1, 2] { expect send(searcher(host).heartbeat()) == "ERR t drained\n" }
  })
}

// Starting without the drain would let its instance be offered again.
test "a damaged drain exits with 4, and the data still works once it's mended" {
  with_server(() => {
    for host in 1..=3 { expect send(searcher(host).drain()) == "OK t\n" }
    stop(:sigterm)

    path = "data/state.1"
    intact = read_file_bytes(path) else panic("the store's log has moved")
    var damaged = copy intact
    damaged[intact.find_bytes("10.0.0.{each(1..=3)}:80") else panic("the drain isn't there")] = '2'
    write_file(path, damaged)
    ended = run_command("--listen 127.0.0.1:8090")
    expect ended.exit_code == 4 and ended.stdout == ""

    write_file(path, intact)
    start([])
    for host in 1..=3 { expect send(searcher(host).heartbeat()) == "ERR t drained\n" }
  })
}

// ## Operators

// Runs `scenario` once the zoned fleet has been heard for 15 seconds, with the time then.
pub fn with_zoned_fleet(scenario: fn(Int)) {
  with_new_server(() => {
    keep_heard(zoned_fleet, 15s)
    scenario(now())
  })
}

// ## Closing a zone

test "lookups avoid closed zones, unless their service has nothing elsewhere" {
  with_zoned_fleet(t => {
    expect summary(find()) == "FRESH t 3: 1 2 3"
    expect summary(find(zone: "west")) == "FRESH t 3: 6 4 5"
    expect send("CLOSE t east {t}") == "OK t\n"
    expect summary(find()) == "FRESH t 5: 6 4 8 7 9"
    expect summary(find(zone: "west")) == "FRESH t 3: 6 4 5"
    expect find("mail", zone: "west", enough: 1) == "FRESH t 1\n10.0.1.1:25 east 10\n"

    expect send("CLOSE t west {t}") == "OK t\n"
    expect summary(find()) == "FRESH t 3: 8 7 9"
    expect send("CLOSE t north {t}") == "OK t\n"
    expect summary(find()) == "FRESH t 3: 1 2 3"
  })
}

test "a zone's latest order wins, and 1,000 zones are remembered" {
  with_zoned_fleet(t => {
    expect send("CLOSE t east {t + 2}") == "OK t\n"
    for sent in [t + 1, t + 2] { expect send("OPEN t east {sent}") == "ERR t outdated\n" }
    expect send("CLOSE t east {t + 2}") == "OK t\n"
    expect send("OPEN t east {t + 3}") == "OK t\n"
    expect send("CLOSE t east {t + 2}") == "ERR t outdated\n"

    expect send("OPEN t west {t + 5}") == "OK t\n"
    expect send("CLOSE t west {t + 4}") == "ERR t outdated\n"
    restart(:power_failure)
    expect send("CLOSE t west {t + 4}") == "ERR t outdated\n"
    expect send("CLOSE t west {t - 2h.ms()}") == "ERR t clock\n"

    for number in 1..=998 { expect send("CLOSE t z{number} {t}") == "OK t\n" }
    for verb in ["CLOSE", "OPEN"] { expect send("{verb} t north {t}") == "ERR t full\n" }
    expect send("CLOSE t north 1") == "ERR t clock\n"
    expect send("CLOSE t east {t + 9}") == "OK t\n"
  })
}

test "an operator sees the closed zones, and not the opened ones" {
  with_zoned_fleet(t => {
    expect send("ZONES t") == "FRESH t 0 end\n"
    expect send("CLOSE t east {t}") == "OK t\n" and send("OPEN t north {t}") == "OK t\n"
    expect send("ZONES t") == "FRESH t 1 end\neast {t}\n"

    expect send("CLOSE t West {t + 1}") == "OK t\n"
    expect send("ZONES t") == "FRESH t 2 end\nWest {t + 1}\neast {t}\n"
    expect send("ZONES t a") == "FRESH t 1 end\neast {t}\n"
  })
}

test "a closing outlasts a crash, and a discarded list" {
  how = each(Stop.all)
  with_zoned_fleet(t => {
    expect send("CLOSE t east {t}") == "OK t\n"
    restart(how)
    expect summary(find()) == "STALE t 5: 6 4 8 7 9"

    stop(:sigterm)
    start_after(70m)
    expect send("SERVICES t") == "STALE t 0 end\n"
    expect send("ZONES t") == "STALE t 1 end\neast {t}\n"
    keep_heard(zoned_fleet, 8s)
    expect summary(find()) == "FRESH t 5: 6 4 8 7 9"
  })
}

test "instances still come and go in a closed zone" {
  with_zoned_fleet(t => {
    expect send("CLOSE t east {t}") == "OK t\n"
    expect send(zoned_searcher(1).drain()) == "OK t\n"
    keep_heard([mailer] + zoned_fleet[3..] + [zoned_searcher(10)], 12s)
    expect summary(find()) == "FRESH t 5: 6 4 8 7 9"
    expect summary(send("LIST t search")) == "FRESH t 8 end: 10 3 4 5 6 7 8 9"

    expect send("OPEN t east {t + 1}") == "OK t\n"
    expect summary(find()) == "FRESH t 2: 10 3"
  })
}

test "a closing that can't be saved takes effect, isn't confirmed, and is saved later" {
  fault: DiskFault = each(:full, :error)
  is_repeated = each(true, false)
  with_zoned_fleet(t => {
    set_disk_fault(fault)
    for _ in 0..2 { expect send("CLOSE t east {t}") == "ERR t unsaved\n" }
    expect summary(find()) == "FRESH t 5: 6 4 8 7 9"

    set_disk_fault(:ok)
    if is_repeated { expect send("CLOSE t east {t}") == "OK t\n" } else { wait(3s) }
    restart(:power_failure)
    expect summary(find()) == "STALE t 5: 6 4 8 7 9"
  })
}

test "on a slow disk a closing takes effect at once, and neither it nor a repeat is confirmed early" {
  with_zoned_fleet(t => {
    announce(zoned_fleet)
    set_disk_fault(:slow(5s))
    for client in ["first", "repeat"] { expect send("CLOSE t east {t}", client) == "" }
    expect summary(find()) == "FRESH t 5: 6 4 8 7 9"

    set_disk_fault(:ok)
    wait(10s)
    for client in ["first", "repeat"] { expect send("", client) == "OK t\n" }
  })
}

// This runs many times, with a crash, a power loss or a disk fault at each step of the saves.
test "whatever fails while operators race, the latest order is kept if it was confirmed" {
  (winner, loser) = each(("CLOSE", "OPEN"), ("OPEN", "CLOSE"))
  with_new_server(() => {
    t = now()
    expect send("{loser} t east {t}") == "OK t\n"
    requests = ["{loser} t east {t + 1}", "{winner} t east {t + 2}", searcher(1).drain()]
    replies = simulate(() => {
      raced = tasks.map_index(3, i => send(requests[i], "client-{i}"))
      [raced[1], send(requests[1], "repeat")]
    })

    restart(:power_failure)
    if replies.has("OK t\n") {
      expect send(requests[0]) == "ERR t outdated\n"
      expect send("ZONES t").contains("east") == (winner == "CLOSE")
    }
  })
}

test "an opened zone is forgotten after twelve hours, and its late closing is still refused" {
  with_new_server(() => {
    t = now()
    expect send("CLOSE t east {t}") == "OK t\n" and send("OPEN t west {t}") == "OK t\n"
    wait(11h + 58m, jumps: 10)
    expect stored_rows("zones").size == 2

    wait(4m)
    expect stored_rows("zones").size == 1
    expect send("CLOSE t west {t - 1}") == "ERR t clock\n"
    restart(:power_failure)
    expect send("ZONES t") == "STALE t 1 end\neast {t}\n"
  })
}
