// The lines that tell the brewer where things stand.
import ./batch { Batch }
import ./units { Name, format_celsius }

pub fn status_line(batch: Batch, controller: Name) -> Text {
  step = batch.step()
  fields: List<Text> = [
    "{batch.name} controller={controller}",
    "step={batch.step_index + 1}/{batch.schedule.steps.size} name={step.name}",
    "target={format_celsius(batch.target)} goal={format_celsius(step.target)}",
  ]
  fields.join(" ")
}
