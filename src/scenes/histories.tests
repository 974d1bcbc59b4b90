// Generated runs of requests and restarts.
import server/scenarios { udp_connect_to, wait, write_bytes }
import ../main { with_new_server }
import ../model { Beat, Instance, Lookup, Model, Service, Verb, Zone }
import ./helpers { Stop, now, restart, send }

with scenarios

type Host = Int where 1 <= it <= 2
type Started = Int where 1 <= it <= 3

// ## Against the model

type Step = up(Service, Host, Started, Zone) | drain(Service, Host, Started) | restart(Stop)

// So few steps take under 5 seconds, in which the model's clock needn't move.
type Steps = List<Step> where it.size <= 12

// A crash may lose the latest heartbeats, so after one the listed instances repeat theirs.
fn restart_both(how: Stop, edit plain: Model) {
  restart(how)
  plain.restart()
  if how is :sigterm { return }
  for beat in plain.entries.map(entry => Beat { ..entry.beat, sent: now() }) {
    expect send(beat.request()) == plain.up(beat)
  }
}

test "through crashes, the server agrees with a plain list" (steps: Steps) {
  with_new_server(() => {
    var plain = Model { date: now() }
    for step in steps {
      match step {
        :up(service, host, started, zone) => {
          instance = Instance { service, host, started }
          beat = Beat { instance, sent: now(), zone, capacity: started }
          expect send(beat.request()) == plain.up(beat)
        }
        :drain(service, host, started) => {
          instance = Instance { service, host, started }
          expect send(instance.drain_request()) == plain.drain(instance)
        }
        :restart(how) => restart_both(how, edit plain)
      }

      for service in Service.all {
        lookup = Lookup { service, caller: 1, zone: :east, enough: 3 }
        expect send(lookup.request()) == plain.find(lookup)
      }
    }

    // Whatever the steps were, exactly the drained instances are refused after a restart.
    restart_both(:power_failure, edit plain)
    for service in Service.all {
      for host in 1..=2 {
        for started in 1..=3 {
          beat = Beat {
            instance: Instance { service, host, started },
            sent: now(),
            zone: :east,
            capacity: 1,
          }

          expect send(beat.request()) == plain.up(beat)
        }
      }
    }
  })
}

// ## Steady through a restart

type Upset =
  | up(Service, Host, Started, Zone)
  | drain(Service, Host)
  | silence(Service)
  | steer(Verb, Zone)
  | gone(Service)
  | restart(Stop)

type History = List<Upset> where it.size <= 12

// The instances that a caller in each zone gets for each service, whether or not they're stale.
fn all_subsets() -> List<Text> {
  Service.all.flat_map(service => Zone.all.map(zone => {
    reply = send(Lookup { service, caller: 1, zone, enough: 3 }.request())
    copy reply.cut(' ').1 else panic("no reply")
  }))
}

// Keeps these instances heard until any drops for silence are over 5 seconds old, and then
// restarts.
fn expect_steady_restart(live: [Beat], how: Stop) {
  udp_connect_to("fleet", 8090)
  for _ in 0..9 {
    for beat in live {
      _ = write_bytes("fleet", Beat { ..beat, sent: now() }.request(), 1ms)
    }

    wait(2s)
  }

  before = all_subsets()
  restart(how)
  expect all_subsets() == before
}

// This doesn't go by the model, which could be wrong about a restart in the same way.
test "whatever came before, no restart changes a caller's instances" (
  history: History,
  last: Stop,
) {
  with_new_server(() => {
    var live = List<Beat>()
    for upset in history {
      match upset {
        :up(service, host, started, zone) => {
          instance = Instance { service, host, started }
          beat = Beat { instance, sent: now(), zone, capacity: started }
          if send(beat.request()) != "OK t\n" { continue }
          live.retain(other => (other.instance.service, other.instance.host) != (service, host))
          live.push(beat)
        }
        :drain(service, host) => {
          expect send(Instance { service, host, started: 2 }.drain_request()) == "OK t\n"
        }
        :steer(verb, zone) => _ = send(verb.request(zone, now()))
        :gone(service) => expect send("GONE t {service.name} {now()}").starts_with("OK t ")
        :silence(service) => live.retain(beat => beat.instance.service != service)
        :restart(how) => expect_steady_restart(live, how)
      }
    }

    expect_steady_restart(live, last)
  })
}
