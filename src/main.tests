// How the program starts and stops, and the ways to run it in a scene. The scenes of what it does
// while it runs are in scenes/, with a file for each subject.
import server/scenarios {
  checkpoint, count_writes_containing, read_file_bytes, run_command, set_disk_fault, start,
  stored_rows, wait, write_file,
}
import ./instance { Listed, Listing, Record, Slot }
import ./saved
import ./scenes/helpers {
  find, keep_heard, now, restart, searcher, searchers, send, stop, zoned_fleet,
}

with scenarios

// ## Running a scene

// Runs `scenario` on a server that has heard nothing and saved nothing.
pub fn with_new_server(options: [Str] = [], scenario: fn()) {
  scenarios.run(main, settings: ["--listen", "127.0.0.1:8090"] + options, scenario)
}

// Runs `scenario` on a machine where it has to start the program itself.
pub fn with_no_server(scenario: fn()) { scenarios.run(main, autostart: false, scenario) }

// Runs `scenario` once the server trusts its list, which is empty again after one instance has come
// and gone.
pub fn with_server(scenario: fn()) {
  with_new_server(() => {
    keep_heard(searchers([99]), 6s)
    expect send(searcher(99).drain()) == "OK t\n"
    scenario()
  })
}

// Runs `scenario` once the zoned fleet has been heard for 15 seconds, with the time then.
pub fn with_zoned_fleet(scenario: fn(Int)) {
  with_new_server(() => {
    keep_heard(zoned_fleet, 15s)
    scenario(now())
  })
}

// ## Options

test "a bad option exits with 2, and is named" {
  (arguments, complaint) = each(
    ("", "--listen is needed"),
    ("--listen nowhere", "--listen has to be"),
    ("--listen 127.0.0.1:8090 --loud", "--loud"),
    ("--listen 127.0.0.1:8090 --allow 10.0.0.0/8,lan", "--allow has lan"),
    ("--listen 127.0.0.1:8090 --allow 10.1.2.3/8", "--allow has 10.1.2.3/8"),
    ("--listen 127.0.0.1:8090 --allow ''", "--allow has no networks"),
    ("--listen 127.0.0.1:8090 --operators banana", "--operators has banana"),
    ("--listen 127.0.0.1:8090 --operators ''", "--operators has no networks"),
  )
  with_no_server(() => {
    ended = run_command(arguments)
    expect ended.exit_code == 2 and ended.stderr.contains(complaint) and ended.stdout == ""
  })
}

test "an option that's given twice exits with 2, is named, and leaves the disk alone" {
  (option, arguments) = each(
    ("--allow", "--allow 127.0.0.0/8 --allow 10.0.0.0/8"),
    ("--allow", "--allow=127.0.0.0/8 --data other --allow 127.0.0.0/8"),
    ("--operators", "--operators 127.0.0.0/8 --operators 10.0.0.0/8"),
    ("--listen", "--listen 127.0.0.1:8091"),
    ("--listen", "--listen 127.0.0.1:8090"),
    ("--data", "--data data --data other"),
  )
  with_no_server(() => {
    ended = run_command("--listen 127.0.0.1:8090 {arguments}")
    expect ended.exit_code == 2 and ended.stdout == ""
    expect ended.stderr.lines()[0].contains(option)
    expect count_writes_containing("") == 0
  })
}

// ## Stopping

test "the server stops cleanly when it's told to" {
  with_server(() => {
    since = checkpoint()
    stop(:sigterm)
    expect since.exit_codes() == [0] and now() - since.at < 1000
  })
}

test "a second server exits with 3 for data in use or 1 for a port, and the first carries on" {
  with_server(() => {
    expect run_command("--listen 127.0.0.1:8091").exit_code == 3
    expect run_command("--listen 127.0.0.1:8090 --data other").exit_code == 1
    expect send(searcher(1).drain()) == "OK t\n"

    restart(:sigkill)
    expect send(searcher(1).heartbeat()) == "ERR t drained\n"
  })
}

test "a socket that fails exits with 1, after saving the drains that it received" {
  failure: Udp.receive = each(:closed, :malformed)
  with_server(() => {
    set_disk_fault(:slow(5s))
    expect send(searcher(1).drain(), "first") == ""
    expect send(searcher(2).drain(), "second") == ""

    since = checkpoint()
    Udp.receive.answer_next(failure)
    wait(30s)
    expect since.exit_codes() == [1] and since.was_logged("the socket failed")

    set_disk_fault(:ok)
    start([])
    for host in [1, 2] { expect send(searcher(host).heartbeat()) == "ERR t drained\n" }
  })
}

// ## Opening the data

// Starting without the drain would let its instance be offered again.
test "a damaged drain exits with 4, and the data still works once it's mended" {
  with_server(() => {
    for host in 1..=3 { expect send(searcher(host).drain()) == "OK t\n" }
    stop(:sigterm)

    path = "data/state.1"
    intact = read_file_bytes(path) else panic("the store's log has moved")
    var damaged = copy intact
    damaged[intact.find_bytes("10.0.0.{each(1..=3)}:80") else panic("the drain isn't there")] = '2'
    write_file(path, damaged)
    ended = run_command("--listen 127.0.0.1:8090")
    expect ended.exit_code == 4 and ended.stdout == ""

    write_file(path, intact)
    start([])
    for host in 1..=3 { expect send(searcher(host).heartbeat()) == "ERR t drained\n" }
  })
}

// Saves what a build that accepted the broadcast address could have, and then starts on that.
fn main_on_broadcast_data() -> u8 {
  listed = Listed { started: 2, listing: Listing { zone: "east", capacity: 100 } }
  records = Map.of_pairs([
    (Slot { service: "search", address: "10.0.0.1:80" }, Record { listed }),
    (Slot { service: "search", address: "255.255.255.255:80" }, Record { listed, drained: 1 }),
    (Slot { service: "search", address: "255.255.255.255:81" }, Record { listed }),
  ])
  save_records(records) catch _ { panic("couldn't save the old data") }
  main()
}

fn save_records(records: Map<Slot, Record>) {
  with saved_state.Store = database.open_in("data") {
    database.upkeep().run(() => saved.save(records, orders: none, discards_list: false))
  }
}

test "data that has the broadcast address opens, and nobody is sent there" {
  scenarios.run(main_on_broadcast_data, settings: ["--listen", "127.0.0.1:8090"], () => {
    expect find() == "STALE t 1\n10.0.0.1:80 east 100\n"
    expect send("LIST t search") == "STALE t 1 end\n10.0.0.1:80 2 east 100 0\n"

    wait(2s)
    expect stored_rows("instances").size == 1 and stored_rows("drains").size == 1
  })
}
