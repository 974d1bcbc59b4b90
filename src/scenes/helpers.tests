// What the scenes share. A scene runs the real main on a simulated network, disk and clock.
import server/scenarios {
  checkpoint, kill, move_clock, power_loss, send_sigterm, start, udp_connect_to, wait, write_bytes,
}

// ## Time

// The server's date, in milliseconds.
pub fn now() -> Int { checkpoint().at }

pub fn wait_until(time: Int) { wait(Duration.from_ms(time - now())) }

// ## Datagrams

// Sends one datagram, and returns the reply, which is empty if there wasn't one. An empty request
// only listens.
pub fn send(request: [u8], client: Str = "client") -> Text {
  udp_connect_to(client, 8090)
  write_bytes(client, request, 1s).bytes().utf8_lossy()
}

// Each character becomes one byte, so those past ASCII aren't UTF-8.
pub fn latin1(text: Str) -> List<u8> { text.char_list().map(c => u8(Int(c))) }

// ## Restarts

pub type Stop = sigterm | sigkill | power_failure

pub fn stop(how: Stop) {
  match how {
    :sigterm => send_sigterm()
    :sigkill => kill()
    :power_failure => power_loss()
  }
}

pub fn restart(how: Stop) {
  stop(how)
  start([])
}

pub fn start_after(downtime: Duration) {
  move_clock(downtime)
  start([])
}
