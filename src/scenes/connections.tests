// The brewer's connections, and their limits.
import server/scenarios { checkpoint, send_sigterm, wait, write_bytes }
import ./helpers { ask, load_pale, with_server }

with scenarios

test "a mistake keeps the connection open, and a line that isn't a command closes it" {
  with_server(() => {
    expect ask("LOAD pale\nSTATUS") == "ERR bad_arguments\nOK 0"
    expect ask("HELLO\n{load_pale}") == "ERR unknown_command"
    expect ask("LOAD {"x".repeat(5_000)}") == "ERR line_too_long"
    expect ask("STATUS") == "OK 0"
  })
}

test "the brewer may have 16 connections, and one that's idle for ten minutes is closed" {
  with_server(() => {
    for i in 0..16 {
      expect write_bytes("idle-{i}", "STATUS\n", 1s).bytes() == "OK 0\n"
    }

    expect ask("STATUS") == "ERR try_later"
    wait(9m + 50s)
    expect write_bytes("idle-0", "STATUS\n", 1s).bytes() == "OK 0\n"
    wait(20s)
    expect write_bytes("idle-1", "", 1s).is_closed()
    expect ask("STATUS") == "OK 0"
  })
}

test "a shutdown doesn't wait for an idle connection" {
  with_server(() => {
    expect write_bytes("idle", "STATUS\n", 1s).bytes() == "OK 0\n"
    since = checkpoint()
    send_sigterm()
    expect since.exit_codes() == [0] and checkpoint().at - since.at < 1000
  })
}
