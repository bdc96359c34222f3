// The goal is 21.
fn rested(temperatures: [Temperature], gap: Duration = 10m) -> Duration {
  var rest = Rest()
  for i, temperature in temperatures { rest = rest.after(temperature, 21, 5h + gap * i) }

  rest.time
}

test "the time between two readings counts if both are within a degree, ends included" {
  expect rested([21]) == 0s
  expect rested([20, 22]) == 10m
  expect rested([19.9999, 21, 22.0001]) == 0s
}

test "straying pauses the count, and doesn't reset it" {
  expect rested([21, 21, 23]) == 10m
  expect rested([21, 21, 23, 21, 21]) == 20m
}

test "a silence counts for an hour at most" {
  expect rested([21, 21, 21], gap: each(1h, 1h + 1us, 1_000_000h)) == 2h
}
