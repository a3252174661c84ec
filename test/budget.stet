// Runs a job under limits on its memory and its time.

import factorials { Problem }
import tasks
import ./direct { check }

// A job that's built for speed takes a few seconds at most. Here it gets one core, and a slower
// build.
const most_time = 60s

pub fn memory_only(most_bytes: Int) -> tasks.Limits { tasks.Limits { memory: most_bytes } }

pub fn timed(most_bytes: Int) -> tasks.Limits {
  tasks.Limits { cpu: :total(most_time), memory: most_bytes }
}

// Work that's under a limit stays on one core, so it's then run again on all of them.
pub fn check_within(limits: tasks.Limits, name: Str, is_right: fn() -> Bool fails Problem) {
  check(name, tasks.isolated(limits, () => is_right()) and is_right())
}
