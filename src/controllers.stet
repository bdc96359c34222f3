// Answers the readings that controllers send over UDP.
import error
import logging
import net
import tasks
import ./batch { Reading }
import ./cellar { Rejection }
import ./engine
import ./packet
import ./report
import ./run_clock { RunClock }
import ./saving { Saving }
import ./units { Name, format_celsius }

// Any more wait in the socket's buffer, and are dropped when that's full.
const max_readings_at_once = 256

data Datagram { sender: net.Peer, bytes: List<u8> }

// Returns when it's canceled, or if the socket fails.
pub fn serve(socket: net.Socket, clock: RunClock) {
  // Anyone may send a datagram, so none can load or remove a batch, or overrule its conditions.
  claim never uses engine.load
  claim never uses engine.remove
  claim never uses engine.end_step

  tasks.workers<Datagram>(
    max_tasks: max_readings_at_once,
    limits: tasks.request_limits,
    () => next_datagram(socket),
    datagram => handle_datagram(socket, datagram, clock),
  )
}

fn next_datagram(socket: net.Socket) -> tasks.Next<Datagram> {
  var bytes = List<u8>()
  match Udp.receive(socket, edit bytes, packet.max_size) {
    :ok(_, sender) => :ok(Datagram { sender, bytes })
    :refused | :timed_out => :not_yet
    :closed | :canceled | :malformed => :done
  }
}

fn handle_datagram(socket: net.Socket, datagram: Datagram, clock: RunClock) {
  // Only readings get a reply. Two servers that answered each other's errors would never stop.
  received = packet.parse(datagram.bytes) else return
  reply = match received {
    :reading(controller, reading) => answer_reading(controller, reading, clock)
    :unusable(controller, mistake) => {
      log_rejection(controller, engine.batch_on(controller) catch _ { none }, mistake.name)
      "ERR {mistake.name}"
    }
  }

  // If the reply is lost, the controller sends its reading again, or else the next one.
  _ = Udp.reply(socket, datagram.sender, "{reply}\n")
}

fn answer_reading(controller: Name, reading: Reading, clock: RunClock) -> Text {
  // The engine is given this reading once. The reply is HOLD exactly when the engine says that it
  // was saved, and then has the target that the engine gave.
  claim engine.record.calls.size == 1
  claim before engine.record(from, given, _) { from == controller and given == reading }
  claim if result.starts_with("HOLD") { engine.record returned _ }
  claim every engine.record(_, _, _) returned receipt {
    result == "HOLD {reading.sequence} {format_celsius(receipt.target)}"
  }

  // STALE repeats exactly the target that the engine says is in force.
  claim if result.starts_with("STALE") { engine.record failed Rejection(:stale(_, _, _)) }
  claim every engine.record(_, _, _) failed failure {
    if failure is Rejection(:stale(_, last, target)) {
      result == "STALE {reading.sequence} {format_celsius(target)} {last}"
    }
  }

  // STATUS is told of each RETRY and each HOLD, and of nothing else.
  claim Saving.note_retry.calls.size == if result.starts_with("RETRY") { 1 } else { 0 }
  claim Saving.note_hold.calls.size == if result.starts_with("HOLD") { 1 } else { 0 }

  sequence = reading.sequence
  receipt = engine.record(controller, reading, clock.now()) catch e {
    return match e {
      Rejection(:stale(batch, last_accepted, target)) => {
        log_rejection(controller, batch, "stale")
        "STALE {sequence} {format_celsius(target)} {last_accepted}"
      }
      Rejection(:no_batch) => {
        log_rejection(controller, none, "no_batch")
        "IDLE {sequence}"
      }
      error.Error(failure) => {
        logging.error("a reading may not have been saved", [
          ("controller", "{controller}"),
          ("reason", "{failure}"),
        ])
        Saving.note_retry()
        "RETRY {sequence}"
      }
    }
  }

  Saving.note_hold()
  report.log_progress(receipt.batch, controller, receipt.progress)
  "HOLD {sequence} {format_celsius(receipt.target)}"
}

fn log_rejection(controller: Name, batch: Name?, reason: Str) {
  var fields: List<(LogLine, LogLine)> = [("controller", "{controller}"), ("reason", "{reason}")]
  if batch is some(name) { fields.insert(0, ("batch", "{name}")) }
  logging.warn("reading rejected", fields)
}
