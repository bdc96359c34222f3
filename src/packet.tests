test "any reading in range is read exactly" (reading: Reading) {
  text = "READING fv1 {reading.sequence} {reading.temperature} {reading.gravity}\r\n"
  expect parse(text) == :reading("fv1", reading)
}

expect parse("READING fv1 -1 18 1.05") == :unusable("fv1", :bad_sequence)
expect parse("READING fv1 9223372036854775808 18 1.05") == :unusable("fv1", :bad_sequence)
expect parse("READING fv1 1 -127 1.05") == :unusable("fv1", :bad_temperature)
expect parse("READING fv1 1 nan 1.05") == :unusable("fv1", :bad_temperature)
expect parse("READING fv1 1 18 0") == :unusable("fv1", :bad_gravity)
expect parse("READING fv1 1 18 1.05001") == :unusable("fv1", :bad_gravity)

expect parse("") is none
expect parse([0xff]) is none
expect parse("READING fv1 1 18") is none
expect parse("READING fv/1 1 18 1.05") is none
