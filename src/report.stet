// The lines that tell the brewer where things stand.
import time
import ./batch { Batch, Reading }
import ./units { Name, Uptime, format_celsius }

pub fn status_line(batch: Batch, controller: Name, now: Uptime) -> Text {
  step = batch.step()
  var fields: List<Text> = [
    "{batch.name} controller={controller}",
    "step={batch.step_index + 1}/{batch.schedule.steps.size} name={step.name}",
    "elapsed={format_time(batch.elapsed(now))} minimum={format_time(step.minimum_time)}",
    "target={format_celsius(batch.target)} goal={format_celsius(step.target)}",
    "readings={batch.readings.size}",
  ]
  if batch.readings.last() is some(latest) { fields.push(measurements(latest)) }
  fields.join(" ")
}

fn measurements(reading: Reading) -> Text {
  "temperature={format_celsius(reading.temperature)} gravity={reading.gravity}"
}

fn format_time(length: Duration) -> Text { time.format_duration(length.round_down(1s)) }
