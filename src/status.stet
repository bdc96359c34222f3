// All that STATUS says.
import ./batch { Batch, Wait }
import ./cellar { Cellar }
import ./last_status { LastStatus }
import ./report { measurements }
import ./saving { Saving }
import ./units { Name, Uptime, format_celsius, format_time }

// Returns a line for each batch. While readings aren't being saved, each line says so, and the last
// known lines will do if the engine can't answer.
pub fn reply_lines() -> List<Text> {
  lines = last_status.fetch() catch e {
    if not Saving.is_failing() { fail e }
    LastStatus.lines()
  }

  if Saving.is_failing() { lines.map(line => "{line} saving=failed") } else { lines }
}

// The engine calls this to answer the query, since only it can read the Cellar.
pub fn batch_lines(cellar: Cellar) -> List<Text> {
  cellar.batches.map((controller, batch) => batch_line(batch, controller, cellar.now))
}

pub fn batch_line(batch: Batch, controller: Name, now: Uptime) -> Text {
  step = batch.step()
  var fields: List<Text> = [
    "{batch.name} controller={controller}",
    "step={batch.step_number()}/{batch.schedule.steps.size} name={step.name}",
    "state={describe(batch.waiting_for(now))}",
    "elapsed={format_time(batch.elapsed(now))} minimum={format_time(step.minimum_time)}",
    "target={format_celsius(batch.target())} goal={format_celsius(step.target)}",
    "readings={batch.readings.size}",
  ]
  if batch.readings.last() is some(latest) {
    fields.push(measurements(latest.reading))
    fields.push("silent={format_time(batch.age(now) - latest.age)}")
  }

  if step.below is some(limit) { fields.push("below={limit}") }
  if step.steady is some(needed) {
    fields.push("steady={format_pair(batch.steady.time, needed)}")
  }

  if step.rest is some(needed) { fields.push("rest={format_pair(batch.rest.time, needed)}") }

  fields.join(" ")
}

table describe(wait: Wait) -> Str {
  :time                 => "waiting_for_time"
  :readings or :nothing => "waiting_for_readings"  // It takes a reading to move on.
  :gravity              => "waiting_for_gravity"
  :below                => "waiting_for_below"
  :steady               => "waiting_for_steady"
  :rest                 => "waiting_for_rest"
  :finished             => "finished"
}

fn format_pair(so_far: Duration, needed: Duration) -> Text {
  "{format_time(so_far)}/{format_time(needed)}"
}
