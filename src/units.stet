// Names and quantities. Each one's range is part of its type, so it's checked where it comes in.
import time

pub type Name = Text where is_name(it)

fn is_name(text: Str) -> Bool {
  1 <= text.size <= 32 and text.bytes.all(c => c is 'a'..='z' | 'A'..='Z' | '0'..='9' | '-' | '_')
}

// Four places hold the sixteenths of a degree that common probes report.
pub type Celsius = Decimal(4)
pub type Temperature = Celsius where -50 <= it <= 150
pub type RampRate = Celsius where 0 < it <= 200  // Per hour.

pub type SpecificGravity = Decimal(4)

// The range keeps out the zeros that a broken probe sends, which would look perfectly stable.
pub type Gravity = SpecificGravity where 0.8 <= it <= 1.5
pub type Tolerance = SpecificGravity where 0 <= it <= 0.7

pub type Sequence = Int where it >= 0
pub type StepNumber = Int where it >= 1  // As STATUS shows it.

// How long a step needs something to last: its minimum time, its `steady` or its `rest`.
pub type RequiredTime = Duration where it >= 0s

// A time by the run clock, which counts only while the server is running.
pub type Uptime = Duration where it >= 0s

pub fn parse_temperature(text: Str) -> Temperature? { Temperature.of(try Celsius.read(text)) }

pub fn parse_gravity(text: Str) -> Gravity? { Gravity.of(try SpecificGravity.read(text)) }

pub fn format_celsius(degrees: Celsius) -> Text { degrees.text().without_trailing_zeros() }

pub fn format_time(length: Duration) -> Text { time.format_duration(length.round_down(1s)) }
