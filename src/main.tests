// These tests run the real main on a simulated network, disk and clock.
import tasks
import server/scenarios { checkpoint, kill, power_loss, send_sigterm, start, write_bytes }

with scenarios

const flags: List<Str> = ["--brewer-port", "8090", "--data", "data"]
const load_pale = "LOAD pale fv1 0.001 18 primary,19,2h,0.5 rise,21,1h,2"

fn with_server(scene: fn()) { scenarios.run(main, settings: flags, scene) }

// Sends a line on a new connection, as the brewer, and returns the reply without its last newline.
fn ask(line: Str, connection: Str = "brewer") -> Text {
  reply = write_bytes(connection, "{line}\n", 1s).bytes().utf8_lossy()
  scenarios.close(connection)
  reply.trim_end()
}

type Stop = sigterm | kill | power_loss

fn restart(stop: Stop) {
  match stop {
    :sigterm => send_sigterm()
    :kill => kill()
    :power_loss => power_loss()
  }

  start([])
}

test "a loaded batch is reported, and outlasts a restart" {
  with_server(() => {
    expect ask("STATUS") == "OK 0"
    expect ask(load_pale) == "OK"
    restart(each(Stop.all))
    expect ask("STATUS") == "OK 1\npale controller=fv1 step=1/2 name=primary target=18 goal=19"
  })
}

test "a load never replaces a batch" {
  with_server(() => {
    expect ask(load_pale) == "OK"
    before = ask("STATUS")
    expect ask("LOAD pale fv2 0.001 10 rest,10,1h,1") == "ERR name_taken"
    expect ask("LOAD stout fv1 0.001 10 rest,10,1h,1") == "ERR controller_in_use"
    expect ask("STATUS") == before
  })
}

test "of the batches loaded on one controller at once, one gets it" {
  with_server(() => {
    replies = simulate(only: [], () => {
      tasks.map_index(3, i => ask("LOAD ale-{i} fv1 0.001 18 rest,19,1h,1", "brewer-{i}"))
    })

    expect replies.sorted() == ["ERR controller_in_use", "ERR controller_in_use", "OK"]
  })
}

test "a mistake keeps the connection open, and a line that isn't a command closes it" {
  with_server(() => {
    expect ask("LOAD pale\nSTATUS") == "ERR bad_arguments\nOK 0"
    expect ask("HELLO\n{load_pale}") == "ERR unknown_command"
    expect ask("LOAD {"x".repeat(5_000)}") == "ERR line_too_long"
    expect ask("STATUS") == "OK 0"
  })
}

test "a shutdown doesn't wait for an idle connection" {
  with_server(() => {
    expect write_bytes("idle", "STATUS\n", 1s).bytes() == "OK 0\n"
    since = checkpoint()
    send_sigterm()
    expect since.exit_codes() == [0] and checkpoint().at - since.at < 1000
  })
}
