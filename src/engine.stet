// Keeps the Cellar on disk, as a log of commands that a restart runs again. A command is saved
// before it's answered, and a query sees only what has been saved.
//
// In engine/, commands.stet has what's saved, execution.stet runs it, queries.stet answers queries,
// and calls.stet has the functions that the rest of the program calls.
part engine/calls

import error
import tasks
import server/state_machine
import ./batch { Entry, Reading }
import ./cellar { Receipt, Refusal, StepEnd }
import ./engine/commands { Command }
import ./engine/execution { Answer, Denial, execute, may_grow, precheck }
import ./engine/queries { Found, Query, look_up }
import ./run_clock { RunClock }
import ./schedule { Schedule }
import ./snapshot { State }
import ./units { Name, StepNumber, Uptime }

// How often the run clock is saved between readings. That's the most that a restart sets it back.
const tick_interval = 10s

pub shared port Engine = state_machine.Machine<State, Command, Query, Answer, Denial, Found>

// Loads what's saved in `folder`, and takes commands for as long as `serve` runs.
pub fn run(folder: Path, serve: concurrent fn(RunClock) fails error.Error) {
  state_machine.run(
    Engine,
    folder,
    State.new,
    config: state_machine.Config<Command> { may_grow },
    execute: (state, command) => execute(edit state.cellar, command),
    look_up: (state, query) => look_up(state.cellar, query),
    serve: () => {
      clock = run_clock.resume(saved_time())
      tasks.cancel_when(() => serve(clock), () => keep_time(clock))
    },
    precheck: (state, command) => precheck(state.cellar, command),
  )
}

fn keep_time(clock: RunClock) {
  while tasks.sleep(tick_interval) is :woke {
    // The engine logs a disk's failures, and the next tick makes up for this one.
    _ = state_machine.execute(Engine, :tick(clock.now())) catch _ { continue }
  }
}
