// Writes out a reading for the brewer, and a step change for the log.
import logging
import ./batch { Entry, Progress, Reading }
import ./units { Name, format_celsius, format_time }

pub fn reading_line(entry: Entry) -> Text {
  "{entry.reading.sequence} age={format_time(entry.age)} {measurements(entry.reading)}"
}

// `by` is who ended the step, if it didn't end by itself.
pub fn log_progress(batch: Name, controller: Name, progress: Progress, by: LogLine? = none) {
  var about: List<(LogLine, LogLine)> = [("batch", "{batch}"), ("controller", "{controller}")]
  if by is some(who) { about.push(("by", who)) }
  with Log = logging.ExtraFields { fields: about } {
    match progress {
      :stayed => {}
      :advanced(from, to) => logging.info("step changed", [("from", "{from}"), ("to", "{to}")])
      :finished(last) => logging.info("schedule finished", [("from", "{last}")])
    }
  }
}

pub fn measurements(reading: Reading) -> Text {
  "temperature={format_celsius(reading.temperature)} gravity={reading.gravity}"
}
