// Helpers for tests that run the real main on a simulated network, disk and clock.
import time
import server/scenarios { kill, power_loss, send_sigterm, start, udp_connect_to, write_bytes }
import ./main
import ./units { Celsius }

const flags: List<Str> = ["--listen", "127.0.0.1:8091", "--brewer-port", "8090", "--data", "data"]
pub const load_pale = "LOAD pale fv1 0.001 18 primary,18,2h,0.5 rise,21,1h,2"

pub fn with_server(scene: fn()) { scenarios.run(main.main, settings: flags, scene) }

// Sends a line on a new connection, as the brewer, and returns the reply without its last newline.
pub fn ask(line: Str, connection: Str = "brewer") -> Text {
  reply = write_bytes(connection, "{line}\n", 1s).bytes().utf8_lossy()
  scenarios.close(connection)
  reply.trim_end()
}

// Sends a datagram, as a controller, and returns the reply or "". Given "", it only listens.
pub fn send(datagram: Str, socket: Str = "controller") -> Text {
  udp_connect_to(socket, 8091)
  write_bytes(socket, datagram, 1s).bytes().utf8_lossy().trim_end()
}

// Loads a batch whose first step has had all that it needs, except gravity below 1.015.
pub fn load_stuck(batch: Str, controller: Str) {
  expect ask("LOAD {batch} {controller} 0.001 18 primary,18,0s,1,below=1.015 rest,18,0s,1") == "OK"
  for i in 1..=3 {
    expect send("READING {controller} {i} 18 1.017") == "HOLD {i} 18"
  }
}

pub fn load_finished_porter() {
  expect ask("LOAD porter fv4 0.001 18 primary,18,0s,1 crash,18,0s,1,steady=0s") == "OK"
  for i in 1..=6 { expect send("READING fv4 {i} 18 1.017") == "HOLD {i} 18" }
}

// Returns a field from the first batch's status.
pub fn status(field: Str) -> Text {
  reply = ask("STATUS")
  reply.words().filter_map(word => word.strip_prefix("{field}=")).first()
    else panic("no {field} in {reply}")
}

pub fn elapsed() -> Duration {
  time.parse_duration(status("elapsed")) else panic("not a duration")
}

pub fn saved_sequences(batch: Str) -> List<Text> {
  ask("READINGS {batch}").lines()[1..].map(line => line.cut(' ').0)
}

pub type Stop = sigterm | kill | power_loss

pub fn stop(how: Stop) {
  match how {
    :sigterm => send_sigterm()
    :kill => kill()
    :power_loss => power_loss()
  }
}

pub fn restart(how: Stop) {
  stop(how)
  start([])
}

pub fn target_in(reply: Str) -> Celsius {
  ["HOLD" | "STALE", _, target, ..] = reply.words().list()[..] else panic("no target in {reply}")
  Celsius.read(target) else panic("not a temperature: {target}")
}
