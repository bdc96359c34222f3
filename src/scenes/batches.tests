// Loading and removing batches.
import tasks
import server/scenarios
import ./helpers { Stop, ask, load_pale, restart, saved_sequences, send, status_lines, with_server }

with scenarios

test "a loaded batch is reported, and outlasts a restart" {
  with_server(() => {
    expect ask("STATUS") == "OK 0"
    expect ask(load_pale) == "OK"
    restart(each(Stop.all))
    expect ask("STATUS")
      == "OK 1\npale controller=fv1 step=1/2 name=primary state=waiting_for_time elapsed=0s minimum=2h0m0s target=18 goal=18 readings=0"
  })
}

test "a load never replaces a batch" {
  with_server(() => {
    expect ask(load_pale) == "OK"
    before = ask("STATUS")
    expect ask("LOAD pale fv2 0.001 10 rest,10,1h,1") == "ERR name_taken"
    expect ask("LOAD stout fv1 0.001 10 rest,10,1h,1") == "ERR controller_in_use"
    expect ask("STATUS") == before
  })
}

test "of the batches loaded on one controller at once, one gets it" {
  with_server(() => {
    replies = simulate(only: [], () => {
      tasks.map_index(3, i => ask("LOAD ale-{i} fv1 0.001 18 rest,19,1h,1", "brewer-{i}"))
    })

    expect replies.sorted() == ["ERR controller_in_use", "ERR controller_in_use", "OK"]
  })
}

test "removing a batch frees its controller, whose old packets stay out of the next batch" {
  with_server(() => {
    expect ask(load_pale) == "OK"
    expect send("READING fv1 8 17 1.05") == "HOLD 8 18"
    expect ask("REMOVE pale") == "OK"
    restart(each(Stop.all))
    expect ask("REMOVE pale") == "ERR no_such_batch"
    expect send("READING fv1 9 17 1.05") == "IDLE 9"

    expect ask("LOAD pale fv1 0.001 12 primary,12,1d,1") == "OK"
    expect send("READING fv1 8 17 1.05") == "STALE 8 12 8"
    expect ask("READINGS pale") == "OK 0"
    expect send("READING fv1 10 17 1.05") == "HOLD 10 12"
  })
}

test "loading or removing a batch leaves the others as they were" {
  with_server(() => {
    for i in 0..3 {
      expect ask("LOAD ale-{i} fv{i} 0.001 18 rest,18,1h,1") == "OK"
      expect send("READING fv{i} {i} 17 1.05") == "HOLD {i} 18"
    }

    removed = each(0..3)
    others = status_lines().filter(line => not line.starts_with("ale-{removed} "))
    expect ask("REMOVE ale-{removed}") == "OK"
    expect ask("STATUS") == "OK 2\n{others.join("\n")}"

    expect ask("LOAD stout fv{removed} 0.001 20 rest,20,1h,1") == "OK"
    for i in 0..3 {
      if i != removed { expect saved_sequences("ale-{i}") == ["{i}"] }
    }
  })
}

test "there's room for 64 batches, and for another once one is removed" {
  with_server(() => {
    for i in 0..64 {
      expect ask("LOAD ale-{i} fv{i} 0.001 18 rest,19,1h,1") == "OK"
    }

    extra = "LOAD extra spare 0.001 18 rest,19,1h,1"
    expect ask(extra) == "ERR too_many_batches"
    expect ask("REMOVE ale-0") == "OK"
    expect ask(extra) == "OK"
    expect ask("STATUS").starts_with("OK 64\nale-1 ")
  })
}
