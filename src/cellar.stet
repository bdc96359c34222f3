// All that the server remembers.
import bytes { Bytes }
import ./batch { Batch }
import ./schedule { Schedule }
import ./units { Name }

const max_batches = 64

pub type Cellar {
  pub readonly batches: Map<Name, Batch> = Map(),  // By controller, so each has at most one.
}

pub Cellar is Bytes

pub type Refusal = name_taken | controller_in_use | too_many_batches

pub fn Cellar.new() -> Cellar { Cellar {} }

pub fn Cellar.controller_of(self, name: Name) -> Name? {
  for controller, batch in @batches {
    if batch.name == name { return controller }
  }

  none
}

pub fn Cellar.load(edit self, name: Name, controller: Name, schedule: Schedule) fails Refusal {
  if @controller_of(name) is not none { fail :name_taken }
  if @batches.has(controller) { fail :controller_in_use }
  if @batches.size >= max_batches { fail :too_many_batches }
  @batches[controller] = Batch(name, schedule)
}
