import sim
import tasks

// Whether a call panics. A test that hasn't allowed a panic fails at it, so this allows one.
pub fn panics(call: fn()) -> Bool {
  sim.allow_panics(1)
  tasks.isolated(call) catch _ { return true }
  false
}
