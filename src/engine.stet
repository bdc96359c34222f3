// Keeps the Cellar on disk, as a log of commands that a restart runs again. A command is saved
// before it's answered, and a query sees only what has been saved.
import bytes { Bytes }
import error
import server/state_machine
import ./cellar { Cellar, Refusal }
import ./report
import ./schedule { Schedule }
import ./units { Name }

pub type Command = load(batch: Name, controller: Name, schedule: Schedule)
pub Command is Bytes

pub type Answer = done
pub type Query = status
pub type Found = status(List<Text>)

pub shared port Engine = state_machine.Machine<Cellar, Command, Query, Answer, Refusal, Found>

// Loads what's saved in `folder`, and takes commands for as long as `serve` runs.
pub fn run(folder: Path, serve: concurrent fn() fails error.Error) {
  state_machine.run(
    Engine,
    folder,
    Cellar.new,
    execute: (cellar, command) => execute(edit cellar, command),
    look_up: (cellar, query) => look_up(cellar, query),
    serve: serve,
  )
}

fn execute(edit cellar: Cellar, command: Command) -> Answer {
  match command {
    :load(batch, controller, schedule) => cellar.load(batch, controller, schedule)
  }

  :done
}

fn look_up(cellar: Cellar, query: Query) -> Found {
  match query {
    :status =>
      :status(cellar.batches.map((controller, batch) => report.status_line(batch, controller)))
  }
}

pub fn load(batch: Name, controller: Name, schedule: Schedule) {
  _ = state_machine.execute(Engine, :load(batch, controller, schedule))
}

// Returns a line for each batch.
pub fn status() -> List<Text> {
  :status(lines) = state_machine.look_up(Engine, :status)
  lines
}
