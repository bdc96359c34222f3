// ferment --brewer-port PORT --data FOLDER
//
// Runs fermentation schedules. README.md describes the protocol.
import cli
import net
import system
import server/config
import server/listener
import server/state_machine
import ./brewer
import ./engine { Engine }

data Options is cli.Cli {
  brewer_port: net.Port,  // the TCP port where the brewer connects, from this machine only
  data: cli.File,         // the folder where batches are saved
}

fn serve(options: Options) {
  has_listened = listener.serve(
    "127.0.0.1",
    options.brewer_port,
    brewer.options,
    _ => Console.line("ready"),
    connection => brewer.handle_connection(edit connection),
    brewer.send_goodbye,
  )
  if not has_listened { fail config.exit_error(1, "can't listen for the brewer") }
}

fn main() {
  system.private_file_modes()
  options = cli.read<Options>("ferment")
  with Engine = state_machine.new() { engine.run(options.data.path(), () => serve(options)) }
}
