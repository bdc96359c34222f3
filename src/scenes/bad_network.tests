// Scripted controllers, on a network that loses, repeats and delays their packets.
import random
import test_peers
import server/scenarios { power_loss, start, wait }
import ../units { Celsius }
import ./helpers { Timeline, ask, saved_sequences, send, target_in, with_server }

with scenarios

data Packet { tank: Size, sequence: Int }

const tanks = 3
const readings_each = 30

// Each controller reports every ten seconds. The network loses some of that, repeats some, and
// holds some back until after later readings.
fn bad_network(seed: u64) -> test_peers.Schedule<Packet> {
  var rng = random.new(seed), arrivals = test_peers.new_schedule<Packet>(0)
  for tank in 0..tanks {
    for sequence in 0..readings_each {
      copies = [0, 1, 1, 1, 1, 2, 2, 3][rng.below(8)]
      for _ in 0..copies {
        delay = if rng.below(4) == 0 { rng.below(35_000) } else { rng.below(100) }
        arrivals.push(sequence * 10_000 + delay, Packet { tank, sequence })
      }
    }
  }

  arrivals
}

data Told { target: Celsius, at: Duration }

// What a controller has been told, the latest last.
data Controller { accepted: List<Int> = [], told: List<Told> }

test "controllers on a bad network get through their schedules, and are never ramped too fast" {
  with_server(() => {
    timeline = Timeline()
    for tank in 0..tanks {
      expect ask("LOAD ale-{tank} fv{tank} 0.001 18 rise,19,1m,36 crash,17.5,1m,36") == "OK"
    }

    var controllers = List.filled(tanks, Controller { told: [Told { target: 18, at: 0s }] })
    var arrivals = bad_network(each(1, 2, 3)), has_had_power_cut = false
    while arrivals.pop_soonest() is some((due_ms, Packet { tank, sequence })) {
      wait(max(1ms * due_ms - timeline.now(), 0s))
      if due_ms > 130_000 and not has_had_power_cut {
        power_loss()
        start([])
        has_had_power_cut = true
      }

      // Gravity falls for the first ten readings.
      gravity = units.SpecificGravity.units(10_100 + 20 * max(10 - sequence, 0))
      now = timeline.now()
      reply = send("READING fv{tank} {sequence} 18 {gravity}", "fv{tank}")
      edit controller = controllers[tank]
      held = controller.told[controller.told.size - 1].target
      if controller.accepted.last() is some(last) and sequence <= last {
        expect reply == "STALE {sequence} {units.format_celsius(held)} {last}"
        continue
      }

      expect reply.starts_with("HOLD {sequence} ")
      target = target_in(reply)
      for earlier in controller.told {
        // 36 degrees an hour is a ten-thousandth of a degree in 10 ms.
        expect (target - earlier.target).abs().units <= (now - earlier.at).ms().ceil_div(10)
      }

      if sequence <= 10 { expect target >= held }  // It's too early to crash.
      controller.accepted.push(sequence)
      controller.told.push(Told { target, at: now })
    }

    for tank, controller in controllers {
      expect saved_sequences("ale-{tank}") == controller.accepted.map(sequence => "{sequence}")
    }

    expect ask("STATUS").count("state=finished") == tanks
  })
}
