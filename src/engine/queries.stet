// What can be asked of the Cellar without changing it.
import ../batch { Entry }
import ../cellar { Cellar }
import ../status
import ../units { Name, Uptime }

pub type Query =
  | now
  | status_lines
  | reading_count(batch: Name)
  | readings(batch: Name)
  | batch_on(controller: Name)

pub type Found =
  | now(Uptime)
  | status_lines(List<Text>)
  | reading_count(Size?)
  | readings(Deque<Entry>?)
  | batch_on(Name?)

pub fn look_up(cellar: Cellar, query: Query) -> Found {
  claim never panics

  match query {
    :now => :now(cellar.now)
    :status_lines => :status_lines(status.batch_lines(cellar))
    :reading_count(batch) => :reading_count(cellar.reading_count(batch))
    :readings(batch) => :readings(cellar.readings(batch))
    :batch_on(controller) => :batch_on(cellar.batches.get(controller)?.name)
  }
}
