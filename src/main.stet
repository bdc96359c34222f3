// ferment --listen HOST:PORT --brewer-port PORT --data FOLDER
//
// Runs fermentation schedules. README.md describes the protocol.
import cli
import logging
import net
import system
import tasks
import server/config
import server/listener
import server/state_machine
import ./brewer
import ./controllers
import ./engine { Engine }
import ./last_status { LastStatus, StatusCopy }
import ./run_clock { RunClock }
import ./saving { FailureFlag, Saving }

data Options is cli.Cli {
  listen: net.Address,    // the UDP address where controllers send their readings
  brewer_port: net.Port,  // the TCP port where the brewer connects, from this machine only
  data: cli.File,         // the folder where batches are saved
}

fn serve_controllers(socket: net.Socket, clock: RunClock) {
  controllers.serve(socket, clock)
  if not tasks.is_canceled() {
    logging.error("the controllers' socket failed")
    tasks.quit(1)
  }
}

fn serve(options: Options, clock: RunClock) {
  socket = net.listen_udp(options.listen.host, options.listen.port)
  has_listened = listener.serve(
    "127.0.0.1",
    options.brewer_port,
    brewer.options,
    _ => Console.line("ready"),
    connection => brewer.handle_connection(edit connection, clock),
    brewer.send_goodbye,
    background: () => serve_controllers(socket, clock),
  )
  if not has_listened { fail config.exit_error(1, "can't listen for the brewer") }
}

fn main() {
  system.private_file_modes()
  options = cli.read<Options>("ferment")
  with Engine = state_machine.new(), Saving = FailureFlag(), LastStatus = StatusCopy() {
    engine.run(
      options.data.path(),
      clock => tasks.cancel_when(() => serve(options, clock), last_status.follow_changes),
    )
  }
}
