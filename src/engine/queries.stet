// What can be asked of the Cellar without changing it.
import ../batch { Entry }
import ../cellar { Cellar }
import ../report
import ../units { Name, Uptime }

pub type Query =
  | now
  | status
  | reading_count(batch: Name)
  | readings(batch: Name)
  | batch_on(controller: Name)

pub type Found =
  | now(Uptime)
  | status(List<Text>)
  | reading_count(Size?)
  | readings(Deque<Entry>?)
  | batch_on(Name?)

pub fn look_up(cellar: Cellar, query: Query) -> Found {
  claim never panics

  match query {
    :now => :now(cellar.now)
    :status => :status(
      cellar.batches.map((controller, batch) => report.status_line(batch, controller, cellar.now))
    )
    :reading_count(batch) => :reading_count(cellar.reading_count(batch))
    :readings(batch) => :readings(cellar.readings(batch))
    :batch_on(controller) => :batch_on(cellar.batches.get(controller)?.name)
  }
}
