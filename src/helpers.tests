import runtime
import sim
import tasks

// Runs `action`, and returns its panic's message if it panics.
pub fn panic_of(action: concurrent fn()) -> Text? {
  sim.allow_panics(1)
  tasks.isolated(action) catch _ { return runtime.last_stop()?.message }
  none
}
