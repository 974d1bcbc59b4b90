// Compares the directory with a plain model that's written from README.md, and shares no code with
// it. Both take the same generated steps, and are then asked what they offer.
import ./directory { Directory, Now }
import ./protocol

type Host = Int where 1 <= it <= 4
type Started = Int where 1 <= it <= 3
type Seconds = Int where 0 <= it <= 7
type Capacity = Int where 0 <= it <= 2

type Step =
  | up(host: Host, started: Started, delay: Seconds, capacity: Capacity)
  | drain(host: Host, started: Started)
  | pass(Seconds)

data Entry { host: Host, started: Started, sent: Int, heard: Int, capacity: Capacity }

// Times are in seconds. No run is long enough for doubt to run out, or a drain to be forgotten.
type Model {
  entries: List<Entry> = [],
  drained: List<(Host, Started)> = [],
  second: Int = 0,
  last_mass_silence: Int = 0,
}

fn Model.is_stale(self) -> Bool { @second - @last_mass_silence < 5 }

fn Model.up(edit self, entry: Entry) {
  if @drained.any(((host, started)) => host == entry.host and started >= entry.started) { return }
  for other in @entries {
    if other.host != entry.host { continue }
    if other.started > entry.started { return }
    if other.started == entry.started and other.sent > entry.sent { return }
  }

  @entries.retain(other => other.host != entry.host)
  @entries.push(entry)
}

fn Model.drain(edit self, host: Host, started: Started) {
  @drained.push((host, started))
  @entries.retain(entry => entry.host != host or entry.started > started)
}

fn Model.pass_second(edit self) {
  now = @second + 1
  @second = now
  quiet = @entries.count(entry => now - entry.heard >= 5)
  if quiet > @entries.size - quiet { @last_mass_silence = now }
  if not @is_stale() { @entries.retain(entry => now - entry.heard < 10) }
}

// With under five instances, all in the caller's zone, every one that has capacity is offered.
fn Model.reply_lines(self) -> List<Text> {
  offered = @entries.filter(entry => entry.capacity > 0)
  var lines = offered.map(entry => "10.0.0.{entry.host}:80 east {entry.capacity}")
  lines.push("{if @is_stale() { "STALE" } else { "FRESH" }} t {offered.size}")
  lines.sorted()
}

fn date_ms(second: Int) -> Int { 1_000_000 + 1000 * second }

// Returns the lines of a lookup's reply. The model doesn't say why an announcement is refused.
fn run(edit real: Directory, request: Str, second: Int) -> List<Text> {
  now = Now { uptime: 1s * second, date: Moment.from_ms(date_ms(second)) }
  match protocol.parse(request)?.command else panic("not a request") {
    :up(heartbeat) => real.hear(heartbeat, now) catch _ {}
    :drain(drain) => _ = real.drain(drain, now)
    :find(service, caller) => {
      reply = protocol.format("t", :found(real.find(service, caller)))
      return reply.lines().map(line => copy line).sorted()
    }
    :malformed => panic("a malformed request")
  }

  []
}

test "the directory agrees with a plain list" (steps: List<Step>) {
  var real = Directory.new(), model = Model {}
  for step in steps {
    second = model.second
    match step {
      :up(host, started, delay, capacity) => {
        sent = second - delay
        model.up(Entry { host, started, sent, heard: second, capacity })
        _ = run(
          edit real,
          "UP t s 10.0.0.{host}:80 {started} {date_ms(sent)} east {capacity}",
          second,
        )
      }
      :drain(host, started) => {
        model.drain(host, started)
        _ = run(edit real, "DRAIN t s 10.0.0.{host}:80 {started}", second)
      }
      :pass(seconds) => for _ in 0..seconds {
        model.pass_second()
        real.review(1s * model.second)
      }
    }

    expect run(edit real, "FIND t s web east 1", model.second) == model.reply_lines()
  }
}
