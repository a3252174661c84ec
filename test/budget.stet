// Runs a job under limits on its time and its memory.

import factorials { Problem }
import tasks
import ./direct { check }

// A job that's built for speed takes a few seconds at most. Here it gets one core, and a slower
// build.
const most_time = 60s

// Work that's under a limit stays on one core, so it's then run again on all of them.
pub fn check_within(most_bytes: Int, name: Str, is_right: fn() -> Bool fails Problem) {
  limits = tasks.Limits { cpu: :total(most_time), memory: most_bytes }
  check(name, tasks.isolated(limits, () => is_right()) and is_right())
}
