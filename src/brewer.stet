// Handles one of the brewer's TCP connections, which loads schedules and asks for reports.
import error
import logging
import net
import server/listener
import ./cellar { Refusal }
import ./engine
import ./report
import ./request { Mistake, Request }
import ./run_clock { RunClock }
import ./status

const max_line_size = 4_096

// The bytes that it takes to copy a reading and write it out.
const memory_per_reading = 160

pub const options: listener.Options = listener.Options {
  idle_timeout: 10m,
  shutdown_timeout: 4s,
  max_connections: 16,  // Each may hold a full batch's readings, which take some 10 MB as text.
}

pub fn handle_connection(edit connection: listener.Connection, clock: RunClock) {
  loop {
    connection.mark_idle()
    line = connection.read_line(max_line_size)
    reply = respond(edit connection, request.parse(line), clock) catch e {
      match e {
        // The client may be speaking another protocol, so its later lines mustn't run as commands.
        Mistake(:unknown_command) => return connection.send("ERR unknown_command\n")
        Mistake(mistake) => "ERR {mistake.name}\n"
        listener.EndReason(reason) => fail reason
        Refusal(refusal) => "ERR {refusal.name}\n"
        error.Error(failure) => {
          logging.error("a request failed", [("reason", "{failure}")])
          if failure.had_no_effect() { "ERR try_later\n" } else { "ERR outcome_unknown\n" }
        }
      }
    }

    connection.send(reply)
  }
}

fn respond(edit connection: listener.Connection, request: Request, clock: RunClock) -> Text {
  // Only NEXT asks the engine to end a step. It asks once, for the batch and step that it names,
  // and is only answered here if the engine did so.
  claim engine.end_step.calls.size == if request is :next(_, _) { 1 } else { 0 }
  claim before engine.end_step(batch, step, _) { request == :next(batch, step) }
  claim if request is :next(_, _) and succeeds { engine.end_step returned _ }

  match request {
    :load(batch, controller, schedule) => {
      engine.load(batch, controller, schedule, clock.now())
      logging.info("batch loaded", [("batch", "{batch}"), ("controller", "{controller}")])
      "OK\n"
    }
    :remove(batch) => {
      controller = engine.remove(batch)
      logging.info("batch removed", [("batch", "{batch}"), ("controller", "{controller}")])
      "OK\n"
    }
    :next(batch, step) => {
      ended = engine.end_step(batch, step, clock.now())
      report.log_progress(batch, ended.controller, ended.progress, by: "brewer")
      "OK\n"
    }
    :status => listing(status.reply_lines(), line => line)
    :readings(batch) => {
      // The engine's copy counts against the whole server, which stalls if a few of them fill it.
      connection.reserve_memory(engine.reading_count(batch) * memory_per_reading)
      listing(engine.readings(batch), entry => report.reading_line(entry))
    }
  }
}

fn listing<T>(items: [T], format: fn(T) -> Text) -> Text {
  var reply = "OK {items.size}\n"
  for item in items { reply.add("{format(item)}\n") }

  reply
}

pub fn send_goodbye(socket: net.Conn, reason: listener.EndReason) {
  match reason {
    :full => _ = Net.write(socket, "ERR try_later\n")
    :too_long => _ = Net.write(socket, "ERR line_too_long\n")
    :draining | :idle | :stopped(_) | :closed | :aborted => {}
  }
}
