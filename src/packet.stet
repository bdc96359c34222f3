// Parses the datagrams that controllers send.
must not panic

import ./batch { Reading }
import ./units { Name, Sequence, parse_gravity, parse_temperature }

pub const max_size = 256

pub type Mistake = bad_sequence | bad_temperature | bad_gravity

pub type Packet =
  | reading(controller: Name, reading: Reading)
  | unusable(controller: Name, mistake: Mistake)

// Returns none for a datagram that doesn't look like a reading.
pub fn parse(datagram: [u8]) -> Packet? {
  words = (try datagram.utf8()).words().list()
  ["READING", name, sequence, temperature, gravity] = words[..] else return none
  controller = try Name.of(name)
  reading = parse_reading(sequence, temperature, gravity) catch mistake {
    return :unusable(controller, mistake)
  }

  :reading(controller, reading)
}

fn parse_reading(sequence: Str, temperature: Str, gravity: Str) -> Reading fails Mistake {
  Reading {
    sequence: parse_sequence(sequence) else fail :bad_sequence,
    temperature: parse_temperature(temperature) else fail :bad_temperature,
    gravity: parse_gravity(gravity) else fail :bad_gravity,
  }
}

fn parse_sequence(word: Str) -> Sequence? { Sequence.of(try word.to_int()) }
