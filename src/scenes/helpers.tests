// What the scenes share. A scene runs the real main on a simulated network, disk and clock.
import server/scenarios {
  checkpoint, kill, move_clock, power_loss, send_sigterm, start, udp_connect_to, wait, write_bytes,
}

// ## Time

// The server's date, in milliseconds.
pub fn now() -> Int { checkpoint().at }

pub fn wait_until(time: Int) { wait(Duration.from_ms(time - now())) }

// ## Datagrams

// Sends one datagram, and returns the reply, which is empty if there wasn't one. An empty request
// only listens.
pub fn send(request: [u8], client: Str = "client") -> Text {
  udp_connect_to(client, 8090)
  write_bytes(client, request, 1s).bytes().utf8_lossy()
}

// Each character becomes one byte, so those past ASCII aren't UTF-8.
pub fn latin1(text: Str) -> List<u8> { text.char_list().map(c => u8(Int(c))) }

// ## Instances

// An instance that a scene plays.
pub data Member {
  service: Text = "search",
  address: Text,
  started: Int = 1,
  zone: Text = "east",
  capacity: Int = 100,
}

// Makes an UP, which is dated now unless `sent` says otherwise.
pub fn Member.heartbeat(self, sent: Int? = none) -> Text {
  "UP t {@service} {@address} {@started} {sent else now()} {@zone} {@capacity}"
}

pub fn Member.drain(self) -> Text { "DRAIN t {@service} {@address} {@started}" }

// Has each of these instances send one heartbeat, which has to be accepted.
pub fn announce(members: [Member]) {
  for member in members { expect send(member.heartbeat()) == "OK t\n" }
}

// Has these instances send a heartbeat every 2 seconds, for exactly `duration`.
pub fn keep_heard(members: [Member], duration: Duration) {
  end = now() + duration.ms()
  while now() < end {
    next = min(now() + 2000, end)
    announce(members)
    wait_until(next)
  }
}

// The search instance at 10.0.0.`host`.
pub fn searcher(host: Int, started: Int = 1, zone: Str = "east", capacity: Int = 100) -> Member {
  Member { address: "10.0.0.{host}:80", started, zone, capacity }
}

pub fn searchers(hosts: [Int]) -> List<Member> { hosts.map(host => searcher(host)) }

// Thirty instances of search, all in east.
pub const fleet: List<Member> = List.filled_by(30, i => searcher(i + 1))

// A `started` with as many digits as a real one, for where the size of a page matters.
pub const long_ago = 1_700_000_000_000

pub const mailer = Member {
  service: "mail",
  address: "10.0.1.1:25",
  started: long_ago,
  capacity: 10,
}

// Hosts 1 to 3 are in east, 4 to 6 in west, 7 to 9 in north, and so on around.
pub fn zoned_searcher(host: Int) -> Member {
  searcher(host, started: long_ago, zone: ["east", "west", "north"][(host - 1) / 3 % 3])
}

// One instance of mail, and then three of search in each of east, west and north.
pub const zoned_fleet: List<Member> = [mailer] + List.filled_by(9, i => zoned_searcher(i + 1))

pub fn batcher(host: Int) -> Member {
  Member { service: "batch", address: "10.0.2.{host}:80", started: long_ago }
}

// Thirty instances of batch, all in east.
pub const batch: List<Member> = List.filled_by(30, i => batcher(i + 1))

// ## Lookups

// Sends a FIND, and returns the reply.
pub fn find(
  service: Str = "search",
  caller: Str = "web-1",
  zone: Str = "east",
  enough: Int = 100,
  places: Int? = none,
) -> Text {
  last_field = if places is some(count) { " {count}" } else { "" }
  send("FIND t {service} {caller} {zone} {enough}{last_field}")
}

// Shortens the reply to a FIND or a LIST to its heading and its hosts, in the reply's order. So
// "FRESH t 2: 4 1" has 10.0.0.4 and then 10.0.0.1.
pub fn summary(reply: Str) -> Text {
  lines = reply.lines()
  hosts = lines[1..].map(line => line.cut(':').0.cut_last('.').1 else panic("not an address"))
  "{lines[0]}: {hosts.join(" ")}"
}

// ## Restarts

pub type Stop = sigterm | sigkill | power_failure

pub fn stop(how: Stop) {
  match how {
    :sigterm => send_sigterm()
    :sigkill => kill()
    :power_failure => power_loss()
  }
}

pub fn restart(how: Stop) {
  stop(how)
  start([])
}

pub fn start_after(downtime: Duration) {
  move_clock(downtime)
  start([])
}
