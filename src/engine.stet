// Keeps the Cellar on disk, as a log of commands that a restart runs again. A command is saved
// before it's answered, and a query sees only what has been saved.
import bytes { Bytes }
import error
import server/state_machine
import ./batch { Reading }
import ./cellar { Cellar, Receipt, Refusal, Rejection }
import ./report
import ./schedule { Schedule }
import ./units { Name }

pub type Command =
  | load(batch: Name, controller: Name, schedule: Schedule)
  | record(controller: Name, reading: Reading)

pub Command is Bytes

pub type Answer = done | recorded(Receipt)
pub type Denial = refused(Refusal) | rejected(Rejection)
pub type Query = status | batch_on(controller: Name)
pub type Found = status(List<Text>) | batch_on(Name?)

pub shared port Engine = state_machine.Machine<Cellar, Command, Query, Answer, Denial, Found>

// Loads what's saved in `folder`, and takes commands for as long as `serve` runs.
pub fn run(folder: Path, serve: concurrent fn() fails error.Error) {
  state_machine.run(
    Engine,
    folder,
    Cellar.new,
    execute: (cellar, command) => execute(edit cellar, command),
    look_up: (cellar, query) => look_up(cellar, query),
    serve: serve,
    precheck: (cellar, command) => precheck(cellar, command),
  )
}

// A command that fails here isn't logged, so repeated and stray readings never reach the disk.
fn precheck(cellar: Cellar, command: Command) fails Denial {
  if command is :record(controller, reading) {
    cellar.check_reading(controller, reading.sequence) catch e { fail :rejected(e) }
  }
}

fn execute(edit cellar: Cellar, command: Command) -> Answer fails Denial {
  match command {
    :load(batch, controller, schedule) => {
      cellar.load(batch, controller, schedule) catch e { fail :refused(e) }
      :done
    }
    :record(controller, reading) =>
      :recorded(cellar.record(controller, reading) catch e { fail :rejected(e) })
  }
}

fn look_up(cellar: Cellar, query: Query) -> Found {
  match query {
    :status =>
      :status(cellar.batches.map((controller, batch) => report.status_line(batch, controller)))
    :batch_on(controller) => :batch_on(cellar.batches.get(controller)?.name)
  }
}

// ## Calls from other tasks

pub fn load(batch: Name, controller: Name, schedule: Schedule) {
  _ = state_machine.execute(Engine, :load(batch, controller, schedule)) catch Denial(denial) {
    :refused(refusal) = denial else panic("only a reading is rejected")
    fail refusal
  }
}

pub fn record(controller: Name, reading: Reading) -> Receipt {
  answer = state_machine.execute(Engine, :record(controller, reading)) catch Denial(denial) {
    :rejected(rejection) = denial else panic("only the brewer is refused")
    fail rejection
  }

  :recorded(receipt) = answer else panic("a reading gets a receipt")
  receipt
}

// Returns a line for each batch.
pub fn status() -> List<Text> {
  :status(lines) = state_machine.look_up(Engine, :status) else wrong_result()
  lines
}

pub fn batch_on(controller: Name) -> Name? {
  :batch_on(name) = state_machine.look_up(Engine, :batch_on(controller)) else wrong_result()
  name
}

fn wrong_result() -> never { panic("a query's result has the same case as the query") }
