// Compares the Cellar with a plain model, which is written from the rules in NOTES.md and calls
// none of the real code. It counts in seconds and in ten-thousandths, and has one batch to a tank.
import random
import time
import ./schedule { Step }
import ./status

type Tank = left | right

// With so few values, numbers often repeat and gravity often sits on the edge of the tolerance.
type Jump = Int where -1 <= it <= 4
type Wobble = Int where 0 <= it <= 3

// Two of these are on the edges of a rest at 18 degrees, and two are just outside.
table Warmth | units: Int {
  cold       | 169_999
  cool       | 170_000
  at_goal    | 180_000
  warm       | 190_000
  hot        | 190_001
}

table Pause | seconds: Int {
  instant   | 0
  second    | 1
  half_hour | 1_800
  night     | 40_000
}

// Which step a NEXT names, if any, counting from the one that its batch is at.
table Aim | offset: Int? {
  unnamed | none
  earlier | -1
  current | 0
  later   | 1
}

type Action =
  | report(Tank, Jump, Wobble, Warmth, Pause)
  | tick(Pause)
  | reload(Tank)
  | next(Tank, Aim, Pause)

data ModelStep {
  goal: Int,
  minimum: Int,
  rate: Int,
  below: Int? = none,
  steady: Int? = none,
  rest: Int? = none,
}

const three_steps: List<ModelStep> = [
  ModelStep { goal: 190_000, minimum: 1_800, rate: 5_000 },
  ModelStep { goal: 190_500, minimum: 0, rate: 700 },
  ModelStep { goal: -10_000, minimum: 3_600, rate: 30_000 },
]

// `elapsed` is the step's time when it came.
data ModelReading { gravity: Int, temperature: Int, elapsed: Int }

data ModelBatch {
  steps: List<ModelStep>,
  steps_done: Int = 0,
  elapsed: Int = 0,
  silence: Int = 0,
  ramp_micros: Int = 0,
  target: Int = 180_000,
  temperature: Int = 0,
  gravities: List<Int> = [],
  in_step: List<ModelReading> = [],
}

fn ModelBatch.step_index(self) -> Int { min(@steps_done, @steps.size - 1) }

fn ModelBatch.is_finished(self) -> Bool { @steps_done == @steps.size }

fn ModelBatch.is_stable(self) -> Bool {
  last_three = @gravities.last_items(3)
  last_three.all(a => last_three.all(b => a - b <= 2))
}

fn ModelBatch.steady_time(self) -> Int {
  latest = @in_step.last() else return 0
  var first = latest, gravities = Set<Int>()
  for reading in reverse @in_step {
    if gravities.any(other => (reading.gravity - other).abs() > 2) { break }
    gravities.add(reading.gravity)
    first = reading
  }

  latest.elapsed - first.elapsed
}

fn ModelBatch.rested_time(self) -> Int {
  goal = @steps[@step_index()].goal
  var total = 0
  for i in 1..@in_step.size {
    pair = @in_step[i - 1..i + 1]
    if pair.all(reading => goal - 10_000 <= reading.temperature <= goal + 10_000) {
      total += min(pair[1].elapsed - pair[0].elapsed, 3_600)
    }
  }

  total
}

// The first of the step's conditions that isn't met.
fn ModelBatch.unmet_condition(self) -> Str? {
  step = @steps[@step_index()]
  if step.below is some(limit) and @gravities.last_items(3).any(gravity => gravity > limit) {
    return "below"
  }

  if step.steady is some(needed) and @steady_time() < needed { return "steady" }
  if step.rest is some(needed) and @rested_time() < needed { return "rest" }
  none
}

fn ModelBatch.pass(edit self, seconds: Int) {
  @elapsed += seconds
  @silence += seconds
  @ramp_micros += seconds * 1_000_000
}

fn ModelBatch.take_reading(edit self, gravity: Int, temperature: Int) {
  step = @steps[@step_index()]
  @gravities.push(gravity)
  @temperature = temperature
  @silence = 0
  @in_step.push(ModelReading { gravity, temperature, elapsed: @elapsed })

  distance = step.goal - @target
  earned = step.rate * @ramp_micros / 3_600_000_000
  @target += min(distance.abs(), min(earned, step.rate)) * distance.sign()
  @ramp_micros -= (earned * 3_600_000_000).ceil_div(step.rate)
  if @target == step.goal { @ramp_micros = 0 }

  is_due = @elapsed >= step.minimum and @in_step.size >= 3 and @is_stable()
  if not @is_finished() and is_due and @unmet_condition() is none { @move_on() }
}

fn ModelBatch.move_on(edit self) {
  @steps_done += 1
  if not @is_finished() {
    @elapsed = 0
    @ramp_micros = 0
    @in_step = []
  }
}

// Why a NEXT that comes after this many more seconds is refused.
fn ModelBatch.next_refusal(self, step: StepNumber?, seconds: Int) -> Refusal? {
  if @is_finished() { return :finished }
  if step is some(number) and number != @steps_done + 1 { return :wrong_step }
  if @elapsed + seconds < @steps[@step_index()].minimum { return :waiting_for_time }
  if @in_step.size < 3 { return :waiting_for_readings }
  if not @is_stable() { return :waiting_for_gravity }
  none
}

fn ModelBatch.state(self) -> Text {
  if @is_finished() { return "finished" }
  if @elapsed < @steps[@step_index()].minimum { return "waiting_for_time" }
  if @in_step.size >= 3 and not @is_stable() { return "waiting_for_gravity" }
  if @in_step.size >= 3 and @unmet_condition() is some(name) { return "waiting_for_{name}" }
  "waiting_for_readings"
}

fn ModelBatch.status_line(self, tank: Tank) -> Text {
  step = @steps[@step_index()]
  var line = "{tank.name} controller={tank.name} step={@step_index() + 1}/{@steps.size}"
  line.add(" name=rest-{@step_index()} state={@state()}")
  line.add(" elapsed={time_text(@elapsed)} minimum={time_text(step.minimum)}")
  line.add(" target={degrees_text(@target)} goal={degrees_text(step.goal)}")
  line.add(" readings={@gravities.size}")
  if @gravities.last() is some(gravity) {
    line.add(" temperature={degrees_text(@temperature)}")
    line.add(" gravity=1.0{gravity - 10_000} silent={time_text(@silence)}")
  }

  if step.below is some(limit) { line.add(" below=1.0{limit - 10_000}") }
  if step.steady is some(needed) {
    line.add(" steady={time_text(@steady_time())}/{time_text(needed)}")
  }

  if step.rest is some(needed) {
    line.add(" rest={time_text(@rested_time())}/{time_text(needed)}")
  }

  line
}

fn time_text(seconds: Int) -> Text { time.format_duration(1s * seconds) }

fn degrees_text(count: Int) -> Text { units.Celsius.units(count).text().without_trailing_zeros() }

fn load_tank(edit cellar: Cellar, tank: Tank, model_steps: [ModelStep] = three_steps) {
  steps = List.filled_by(model_steps.size, i => Step {
    name: "rest-{i}",
    target: units.Celsius.units(model_steps[i].goal),
    minimum_time: 1s * model_steps[i].minimum,
    ramp_rate: units.Celsius.units(model_steps[i].rate),
    below: model_steps[i].below.map(limit => units.SpecificGravity.units(limit)),
    steady: model_steps[i].steady.map(seconds => 1s * seconds),
    rest: model_steps[i].rest.map(seconds => 1s * seconds),
  })

  cellar.load(tank.name, tank.name, Schedule { tolerance: 0.0002, start: 18, steps }, cellar.now)
}

// Returns how many steps each tank's batch has done.
fn compare(steps: List<ModelStep>, actions: [Action]) -> List<Int> {
  var cellar = Cellar.new(), now = 0
  var models = [ModelBatch { steps }, ModelBatch { steps }], last_accepted: [Int?; 2] = [none, none]
  for tank in Tank.all { load_tank(edit cellar, tank, steps) }

  for action in actions {
    match action {
      :report(tank, jump, wobble, warmth, pause) => {
        last = last_accepted[Int(tank)]
        sequence = (last else 1) + jump
        gravity = units.SpecificGravity.units(10_100 + wobble)
        temperature = units.Celsius.units(warmth.units)
        reading = Reading { sequence: max(sequence, 0), temperature, gravity }
        at = 1s * (now + pause.seconds)
        if last is some(number) and sequence <= number {
          before = copy cellar
          expect cellar.record(tank.name, reading, at) fails :stale(_, _, _)
          expect cellar == before
          continue
        }

        now += pause.seconds
        for edit model in models { model.pass(pause.seconds) }

        models[Int(tank)].take_reading(gravity.units, warmth.units)
        last_accepted[Int(tank)] = sequence
        expect cellar.record(tank.name, reading, at).target.units == models[Int(tank)].target
      }
      :tick(pause) => {
        now += pause.seconds
        for edit model in models { model.pass(pause.seconds) }

        cellar.tick(1s * now)
      }
      :reload(tank) => {
        expect cellar.remove(tank.name) == tank.name
        load_tank(edit cellar, tank, steps)
        models[Int(tank)] = ModelBatch { steps }
      }
      :next(tank, aim, pause) => {
        current = models[Int(tank)].step_index() + 1
        step: StepNumber? = if aim.offset is some(offset) { max(current + offset, 1) } else { none }
        at = 1s * (now + pause.seconds)
        if models[Int(tank)].next_refusal(step, pause.seconds) is some(refusal) {
          before = copy cellar
          _ = cellar.end_step(tank.name, step, at) catch e {
            expect e == refusal and cellar == before
            continue
          }

          panic("NEXT should have been refused with {refusal.name}")
        }

        now += pause.seconds
        for edit model in models { model.pass(pause.seconds) }

        models[Int(tank)].move_on()
        expect cellar.end_step(tank.name, step, at).controller == tank.name
      }
    }

    for tank in Tank.all {
      expect_same(tank, cellar.batches[tank.name], cellar.now, models[Int(tank)])
    }
  }

  models.map(model => model.steps_done)
}

fn expect_same(tank: Tank, batch: Batch, now: Uptime, model: ModelBatch) {
  expect batch.step_index == model.step_index()
  expect batch.is_finished == model.is_finished()
  expect batch.elapsed(now) == 1s * model.elapsed
  expect batch.target().units == model.target
  expect batch.readings.map(entry => entry.reading.gravity.units) == model.gravities
  expect status.batch_line(batch, tank.name, now) == model.status_line(tank)
}

test "the cellar agrees with the model" (actions: List<Action>) {
  _ = compare(three_steps, actions)
}

fn random_report(edit rng: random.Rng) -> Action {
  (tank, jump, wobble) = (Tank.all[rng.below(2)], rng.below(4) - 1, rng.below(4))
  :report(tank, jump, wobble, Warmth.all[rng.below(5)], Pause.all[rng.below(4)])
}

// Generated lists are mostly too short to get through a schedule.
fn compare_to_the_end(steps: List<ModelStep>, edit rng: random.Rng) {
  actions = List.filled_by<Action>(300, _ => random_report(edit rng))
  ending = Tank.all.flat_map(
    tank => List.filled<Action>(3 * steps.size, :report(tank, 1, 0, :at_goal, :night))
  )
  expect compare(steps, actions + ending) == [steps.size, steps.size]
}

test "the cellar agrees with the model through whole schedules" (seed: u64) {
  var rng = random.new(seed)
  compare_to_the_end(three_steps, edit rng)
}

test "the cellar agrees with the model on schedules of up to twelve steps" (seed: u64) {
  var rng = random.new(seed)
  steps = List.filled_by(1 + rng.below(12), _ => ModelStep {
    goal: rng.below(300_000) - 20_000,
    minimum: [0, 1, 1_800, 3_600, 100_000][rng.below(5)],
    rate: [1, 700, 5_000, 2_000_000][rng.below(4)],
  })

  compare_to_the_end(steps, edit rng)
}

fn steps_with_conditions(edit rng: random.Rng) -> List<ModelStep> {
  List.filled_by(1 + rng.below(6), _ => ModelStep {
    goal: 180_000,
    minimum: [0, 0, 1_800, 100_000][rng.below(4)],
    rate: 5_000,
    below: if rng.below(2) == 0 { 10_100 + rng.below(4) } else { none },
    steady: if rng.below(2) == 0 { [0, 1, 1_800, 41_800, 80_000][rng.below(5)] } else { none },
    rest: if rng.below(2) == 0 { [0, 1, 3_600, 5_400, 7_200][rng.below(5)] } else { none },
  })
}

test "the cellar agrees with the model on steps with conditions" (seed: u64) {
  var rng = random.new(seed)
  compare_to_the_end(steps_with_conditions(edit rng), edit rng)
}

test "the cellar agrees with the model when the brewer ends steps" (seed: u64) {
  var rng = random.new(seed), actions = List<Action>()
  for _ in 0..150 {
    actions.push(random_report(edit rng))
    if rng.below(3) != 0 {
      actions.push(:next(Tank.all[rng.below(2)], Aim.all[rng.below(4)], Pause.all[rng.below(4)]))
    }
  }

  // At half a degree an hour, these steps often end in the middle of a ramp.
  var steps = steps_with_conditions(edit rng)
  for edit step in steps { step.goal += [0, 10_000, -200_000][rng.below(3)] }

  _ = compare(steps, actions)
}

test "a batch is never ahead of one that gets the same readings and lacks a condition" (seed: u64) {
  var rng = random.new(seed), cellar = Cellar.new(), now = 0s
  has_brewer = each(false, true)
  steps = steps_with_conditions(edit rng)
  var fewer = copy steps
  edit step = fewer[rng.below(steps.size)]
  match rng.below(3) {
    0 => step.below = none
    1 => step.steady = none
    else => step.rest = none
  }

  load_tank(edit cellar, :left, steps)
  load_tank(edit cellar, :right, fewer)
  for sequence in 0..200 {
    now += 1s * Pause.all[rng.below(4)].seconds
    temperature = units.Celsius.units(Warmth.all[rng.below(5)].units)
    gravity = units.SpecificGravity.units(10_100 + rng.below(4))
    for tank in Tank.all {
      _ = cellar.record(tank.name, Reading { sequence, temperature, gravity }, now)
    }

    if has_brewer and rng.below(4) == 0 {
      now += 1s * Pause.all[rng.below(4)].seconds
      for tank in Tank.all {
        _ = cellar.end_step(tank.name, none, now) catch _ { continue }
      }
    }

    (strict, loose) = (cellar.batches["left"], cellar.batches["right"])
    expect strict.step_index <= loose.step_index and (loose.is_finished or not strict.is_finished)
  }
}

test "a command that arrives out of order doesn't turn time back" {
  var cellar = Cellar.new()
  load_tank(edit cellar, :left)
  cellar.tick(1h)
  cellar.tick(1m)
  _ = cellar.record("left", Reading { sequence: 1, temperature: 18, gravity: 1.05 }, 59m)
  expect cellar.batches["left"].elapsed(cellar.now) == 1h
}

test "the brewer can end a step from its minimum time on, and a late command counts as now" {
  var cellar = Cellar.new()
  load_tank(edit cellar, :left)
  for sequence in 1..=3 {
    _ = cellar.record("left", Reading { sequence, temperature: 18, gravity: 1.05 }, 1m)
  }

  expect cellar.end_step("left", none, 30m - 1us) fails :waiting_for_time
  cellar.tick(30m)
  expect cellar.end_step("left", none, 2m).progress == :advanced("rest-0", "rest-1")
  expect cellar.now == 30m and cellar.batches["left"].elapsed(cellar.now) == 0s
}
