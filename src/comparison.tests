// Gives the directory and the plain model the same requests, and expects the very same replies.
import random
import ./directory { Directory, Limits, Now }
import ./instance { Drain, Record, Slot }
import ./model { Beat, Host, Instance, Lookup, Model, Service, Situation, Verb, Zone }
import ./protocol { Reply }
import ./server
import ./zones { Zones }

type Started = Int where 1 <= it <= 3
type Capacity = Int where 0 <= it <= 4
type Seconds = Int where 0 <= it <= 11
type Hours = Int where 1 <= it <= 12

// How far a request's date is from the directory's.
table Skew   | ms: Int {
  exact      | 0
  late       | -3000
  just_late  | -5000
  over_late  | -5001
  just_early | 5000
  over_early | 5001
  hour_late  | -3_600_000
  too_late   | -3_600_001
  hour_early | 3_600_000
  too_early  | 3_600_001
}

type Step =
  | up(Service, Host, Started, Skew, Zone, Capacity)
  | deploy(Service, last: Host, Started, Zone)  // The hosts up to `last` announce themselves.
  | drain(Service, Host, Started)
  | drain_by_date(Service, Host, Skew)  // `started` is the date, give or take.
  | pass(Seconds, survivors: Host)      // The hosts below `survivors` go on being heard.
  | pass_ten_minutes(survivors: Host)
  | pause(Hours)
  | restart(is_list_too_old: Bool)
  | gone(Service, Skew)
  | steer(Verb, Zone, Skew)

// The limits are low enough that two services of twelve hosts reach them all.
const limits = Limits {
  instances: 16,
  instances_per_service: 10,
  instances_and_drains: 20,
  zones: 2,
}

// `saved` and `saved_zones` are what the directory has asked to have on disk.
type Pair {
  real: Directory = Directory.new(limits),
  saved: Map<Slot, Record> = Map(),
  saved_zones: Zones = Zones.new(),
  model: Model = Model {
    max_instances: limits.instances,
    max_per_service: limits.instances_per_service,
    max_with_drains: limits.instances_and_drains,
    max_zones: limits.zones,
    date: 1_800_000_000_000,
  },
}

fn Pair.ask(edit self, request: Str) -> Text {
  now = Now { uptime: 1s * @model.second, date: Moment.from_ms(@model.date) }
  command = protocol.parse(request)?.command else panic("not a request")
  protocol.format("t", @run(command, now) catch refusal { :refused(refusal) })
}

fn Pair.run(edit self, command: protocol.Command, now: Now) -> Reply {
  match command {
    :up(heartbeat) => if @real.hear(heartbeat, now) { @save(heartbeat.slot) }
    :drain(drain) => {
      @real.drain(drain, now)
      @save(drain.slot)
    }
    :query(query) => return server.answer(@real, query, now.uptime)
    :steer(zone, order) => {
      @real.steer(zone, order, now)
      @saved_zones = @real.zones
    }
    :gone(service, sent) => {
      dropped = @real.believe_silence(service, sent, now)
      for slot in dropped { @save(slot) }
      return :dropped(dropped.size)
    }
    :malformed => return :malformed
  }

  :ok
}

fn Pair.save(edit self, slot: Slot) { @saved[slot] = @real.record_of(slot) }

fn Pair.up(edit self, beat: Beat) { expect @ask(beat.request()) == @model.up(beat) }

fn Pair.drain(edit self, instance: Instance) {
  expect @ask(instance.drain_request()) == @model.drain(instance)
}

fn Pair.find(edit self, lookup: Lookup) { expect @ask(lookup.request()) == @model.find(lookup) }

fn Pair.pass(edit self, seconds: Int) {
  @model.pass(seconds)
  now = 1s * @model.second
  for slot in @real.check_silence(now) { @save(slot) }
  for slot in @real.forget_drains(now, limit: 100) { @save(slot) }
  if @real.forget_openings(now) { @saved_zones = @real.zones }
}

fn Pair.keep_alive(edit self, seconds: Int, survivors: Host) {
  beats = @model.entries.map(entry => entry.beat).filter(beat => beat.instance.host < survivors)
  for second in 0..seconds {
    if second % 4 == 0 {
      for beat in beats { @up(Beat { ..beat, sent: @model.date }) }
    }

    @pass(1)
    @find(Lookup { service: Service.all[second % 2], caller: second, zone: :east, enough: 10 })
  }
}

fn Pair.take_step(edit self, step: Step) {
  date = @model.date
  match step {
    :up(service, host, started, skew, zone, capacity) => @up(Beat {
      instance: Instance { service, host, started },
      sent: date + skew.ms,
      zone,
      capacity,
    })
    :deploy(service, last, started, zone) => for host in 1..=last {
      @up(Beat {
        instance: Instance { service, host, started },
        sent: date,
        zone,
        capacity: 1 + host % 3,
      })
    }
    :drain(service, host, started) => @drain(Instance { service, host, started })
    :drain_by_date(service, host, skew) =>
      @drain(Instance { service, host, started: date + skew.ms })
    :pass(seconds, survivors) => @keep_alive(seconds, survivors)
    :pass_ten_minutes(survivors) => @keep_alive(600, survivors)
    :gone(service, skew) => {
      sent = date + skew.ms
      expect @ask("GONE t {service.name} {sent}") == @model.gone(service, sent)
    }
    :steer(verb, zone, skew) => {
      sent = date + skew.ms
      expect @ask(verb.request(zone, sent)) == @model.steer(verb, zone, sent)
    }
    :pause(hours) => @pass(3600 * hours)
    :restart(is_list_too_old) => {
      @model.restart(is_list_too_old)
      @real = Directory.new(limits)
      for zone, order in @saved_zones.orders { @real.restore_order(zone, order) }
      for slot, record in @saved {
        if record.drained is some(started) { @real.restore_drain(Drain { slot, started }) }
        if record.listed is some(listed) and not is_list_too_old {
          @real.restore_instance(slot, listed)
        }
      }

      for slot in @saved.keys() { @save(slot) }
    }
  }

  for service in Service.all {
    for zone in Zone.all {
      for enough in [1, 10, 25] {
        lookup = Lookup { service, caller: enough, zone, enough }
        @find(lookup)
        @find(Lookup { ..lookup, places: 2 + (@model.accepted + enough) % 15 })
      }
    }
  }

  @compare_pages()
}

fn Pair.compare_pages(edit self) {
  for after in ["", "mail", "n"] { expect @ask("SERVICES t {after}") == @model.services(after) }
  for after in ["", "east"] { expect @ask("ZONES t {after}") == @model.closed_zones(after) }
  for service in Service.all {
    for after in ["", "10.0.0.1:80"] {
      expect @ask("LIST t {service.name} {after}") == @model.list(service, after)
    }
  }
}

test "the directory agrees with a plain list" (steps: List<Step>) {
  var pair = Pair {}
  for step in steps { pair.take_step(step) }
}

// Mostly announcements and short waits, so that the list has time to grow between the upsets.
fn draw_step(edit rng: random.Rng) -> Step {
  service = Service.all[rng.below(2)]
  host = 1 + rng.below(12)
  started = 1 + rng.below(3)
  zone = Zone.all[rng.below(3)]
  skew = if rng.below(2) == 0 { Skew.exact } else { Skew.all[rng.below(Skew.all.size)] }
  match rng.below(112) {
    0..=34 => :up(service, host, started, skew, zone, rng.below(5))
    35..=54 => :deploy(service, host, started, zone)
    55..=62 => :drain(service, host, started)
    63..=64 => :drain_by_date(service, host, skew)
    65..=90 => :pass(rng.below(12), host)
    91..=92 => :pass_ten_minutes(1 + host / 2)
    93..=97 => :pause(host)
    98..=99 => :restart(is_list_too_old: host > 8)
    100..=103 => :gone(service, skew)
    else => :steer(Verb.all[rng.below(2)], zone, skew)
  }
}

// Generated lists are mostly short, so this makes sure that the two are compared in the rare cases.
test "they agree over a long run, which meets every situation" {
  var pair = Pair {}, rng = random.new(1)
  for _ in 0..1000 { pair.take_step(draw_step(edit rng)) }

  expect Situation.all.filter(situation => not pair.model.seen.has(situation)) == []
}

// ## Restarts
// This doesn't go by the model's rule for room, since that could be wrong in the same way.

// Whether everyone who's listed now would be listed again after a restart.
fn Pair.survives_restart(self, is_list_too_old: Bool) -> Bool {
  var restarted = copy self
  restarted.take_step(:restart(is_list_too_old))
  @model.entries.all(entry => {
    restarted.ask(Beat { ..entry.beat, sent: @model.date }.request()) == "OK t\n"
  })
}

test "whatever came before a restart, every instance that was listed is taken back" {
  var pair = Pair {}, rng = random.new(each(1..=3))
  for _ in 0..300 {
    pair.take_step(draw_step(edit rng))
    for is_list_too_old in [false, true] { expect pair.survives_restart(is_list_too_old) }
  }
}
