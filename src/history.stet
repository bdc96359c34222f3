// In a proof, a `history` is all of one step's accepted readings, oldest first. A batch only keeps
// a summary of them.
import ./units { Gravity, Temperature, Uptime }

pub data Accepted { temperature: Temperature, gravity: Gravity, at: Uptime }

pub spec fn is_in_order(history: [Accepted]) -> Bool {
  every j in 0..history.size {
    every i in 0..j { history[i].at <= history[j].at }
  }
}
