// The lines that tell the brewer where things stand.
import ./batch { Batch, Reading }
import ./units { Name, format_celsius }

pub fn status_line(batch: Batch, controller: Name) -> Text {
  step = batch.step()
  var fields: List<Text> = [
    "{batch.name} controller={controller}",
    "step={batch.step_index + 1}/{batch.schedule.steps.size} name={step.name}",
    "target={format_celsius(batch.target)} goal={format_celsius(step.target)}",
    "readings={batch.readings.size}",
  ]
  if batch.readings.last() is some(latest) { fields.push(measurements(latest)) }
  fields.join(" ")
}

fn measurements(reading: Reading) -> Text {
  "temperature={format_celsius(reading.temperature)} gravity={reading.gravity}"
}
