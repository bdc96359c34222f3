// Helpers for the tests in this folder. Each of those is a *scene*, which runs the real main on a
// simulated network, disk and clock.
import time
import server/scenarios {
  Checkpoint, checkpoint, day, kill, power_loss, send_sigterm, start, udp_connect_to, wait,
  write_bytes,
}
import ../main
import ../units { Celsius }

const flags: List<Str> = ["--listen", "127.0.0.1:8091", "--brewer-port", "8090", "--data", "data"]
pub const load_pale = "LOAD pale fv1 0.001 18 primary,18,2h,0.5 rise,21,1h,2"
pub const load_mild = "LOAD mild fv6 0.001 18 a,18,0s,1,below=1.015 b,18,0s,1,below=1.015 c,18,0s,1,below=1.015,steady=1d,rest=1d"

pub fn with_server(scene: fn()) { scenarios.run(main.main, settings: flags, scene) }

// Sends a line on a new connection, as the brewer, and returns the reply without its last newline.
pub fn ask(line: Str, connection: Str = "brewer") -> Text {
  reply = write_bytes(connection, "{line}\n", 1s).bytes().utf8_lossy()
  scenarios.close(connection)
  reply.trim_end()
}

// Sends a datagram, as a controller, and returns the reply or "". Given "", it only listens.
pub fn send(datagram: Str, socket: Str = "controller", timeout: Duration = 1s) -> Text {
  udp_connect_to(socket, 8091)
  write_bytes(socket, datagram, timeout).bytes().utf8_lossy().trim_end()
}

// Loads a batch whose first step has had all that it needs, except gravity below 1.015.
pub fn load_stuck(batch: Str, controller: Str) {
  expect ask("LOAD {batch} {controller} 0.001 18 primary,18,0s,1,below=1.015 rest,18,0s,1") == "OK"
  for i in 1..=3 {
    expect send("READING {controller} {i} 18 1.017") == "HOLD {i} 18"
  }
}

pub fn load_finished_porter() {
  expect ask("LOAD porter fv4 0.001 18 primary,18,0s,1 crash,18,0s,1,steady=0s") == "OK"
  for i in 1..=6 { expect send("READING fv4 {i} 18 1.017") == "HOLD {i} 18" }
}

// Returns a line for each batch.
pub fn status_lines() -> List<Text> {
  lines = ask("STATUS").lines()
  expect lines[0] == "OK {lines.size - 1}"
  lines[1..].map(line => "{line}")
}

fn status_line(batch: Str) -> Text {
  status_lines().first_where(line => line.starts_with("{batch} "))
    else panic("no {batch} in STATUS")
}

pub fn status_field(batch: Str, field: Str) -> Text { field_in(status_line(batch), field) }

pub fn expect_status(batch: Str, state: Str, ending: Str) {
  expect status_field(batch, "state") == state
  expect status_line(batch).ends_with(ending)
}

pub fn elapsed(batch: Str) -> Duration { duration(status_field(batch, "elapsed")) }

pub fn field_in(line: Str, field: Str) -> Text {
  line.words().filter_map(word => word.strip_prefix("{field}=")).first()
    else panic("no {field} in {line}")
}

pub fn duration(text: Str) -> Duration {
  time.parse_duration(text) else panic("not a duration: {text}")
}

pub fn saved_sequences(batch: Str) -> List<Text> {
  ask("READINGS {batch}").lines()[1..].map(line => line.cut(' ').0)
}

pub type Stop = sigterm | kill | power_loss

pub fn stop(how: Stop) {
  match how {
    :sigterm => send_sigterm()
    :kill => kill()
    :power_loss => power_loss()
  }
}

pub fn restart(how: Stop) {
  stop(how)
  start([])
}

// The server is down for a day.
pub fn outage(how: Stop) {
  stop(how)
  wait(day)
  start([])
}

// Returns the log's lines for each step change and each finish.
pub fn step_changes(since: Checkpoint) -> List<Text> {
  since.log_lines().filter(line => line.contains("from="))
}

pub fn target_in(reply: Str) -> Celsius {
  ["HOLD" | "STALE", _, target, ..] = reply.words().list()[..] else panic("no target in {reply}")
  Celsius.read(target) else panic("not a temperature: {target}")
}

// ## Exact times

// How long a brewer's request takes to reach the server.
const request_delay = 5ms

// A stopwatch for a scene, in which every call takes some time.
pub type Timeline { zero_ms: Int }

pub fn Timeline.new() -> Timeline { Timeline { zero_ms: checkpoint().at } }

pub fn Timeline.now(self) -> Duration { 1ms * (checkpoint().at - @zero_ms) }

// Calls this moment `time`. That's for after an outage, which the server's clock doesn't count.
pub fn Timeline.set(edit self, time: Duration) { @zero_ms = checkpoint().at - time.ms() }

// Calls it `time` when the brewer's next request arrives.
pub fn Timeline.set_at_next_request(edit self, time: Duration) { @set(time - request_delay) }

pub fn Timeline.wait_until(self, time: Duration) { wait(time - @now(), jumps: 2) }

pub fn Timeline.send_at(self, time: Duration, datagram: Str) -> Text {
  @wait_until(time)
  send(datagram)
}
