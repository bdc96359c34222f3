// The lines that tell the brewer where things stand.
import logging
import time
import ./batch { Batch, Entry, Progress, Reading, Wait }
import ./units { Name, Uptime, format_celsius }

pub fn status_line(batch: Batch, controller: Name, now: Uptime) -> Text {
  step = batch.step()
  var fields: List<Text> = [
    "{batch.name} controller={controller}",
    "step={batch.step_number()}/{batch.schedule.steps.size} name={step.name}",
    "state={describe(batch.waiting_for(now))}",
    "elapsed={format_time(batch.elapsed(now))} minimum={format_time(step.minimum_time)}",
    "target={format_celsius(batch.target())} goal={format_celsius(step.target)}",
    "readings={batch.readings.size}",
  ]
  if batch.readings.last() is some(latest) {
    fields.push(measurements(latest.reading))
    fields.push("silent={format_time(batch.age(now) - latest.age)}")
  }

  if step.below is some(limit) { fields.push("below={limit}") }
  if step.steady is some(needed) {
    fields.push("steady={format_pair(batch.steady.time, needed)}")
  }

  if step.rest is some(needed) { fields.push("rest={format_pair(batch.rest.time, needed)}") }

  fields.join(" ")
}

pub fn reading_line(entry: Entry) -> Text {
  "{entry.reading.sequence} age={format_time(entry.age)} {measurements(entry.reading)}"
}

// `by` is who ended the step, if it didn't end by itself.
pub fn log_progress(batch: Name, controller: Name, progress: Progress, by: LogLine? = none) {
  var about: List<(LogLine, LogLine)> = [("batch", "{batch}"), ("controller", "{controller}")]
  if by is some(who) { about.push(("by", who)) }
  with Log = logging.ExtraFields { fields: about } {
    match progress {
      :stayed => {}
      :advanced(from, to) => logging.info("step changed", [("from", "{from}"), ("to", "{to}")])
      :finished(last) => logging.info("schedule finished", [("from", "{last}")])
    }
  }
}

table describe(wait: Wait) -> Str {
  :time                 => "waiting_for_time"
  :readings or :nothing => "waiting_for_readings"  // It takes a reading to move on.
  :gravity              => "waiting_for_gravity"
  :below                => "waiting_for_below"
  :steady               => "waiting_for_steady"
  :rest                 => "waiting_for_rest"
  :brewer               => "finished"
}

fn measurements(reading: Reading) -> Text {
  "temperature={format_celsius(reading.temperature)} gravity={reading.gravity}"
}

fn format_time(length: Duration) -> Text { time.format_duration(length.round_down(1s)) }

fn format_pair(so_far: Duration, needed: Duration) -> Text {
  "{format_time(so_far)}/{format_time(needed)}"
}
