// When a search should give up: once a number of steps in a row haven't halved its misses.

pub type Patience { max_wait: Int, steps_left: Int, to_beat: F64 }

pub fn Patience.new(max_wait: Int) -> Patience {
  Patience { max_wait, steps_left: max_wait, to_beat: F64.max_value() }
}

// Counts one step, which ended with these misses.
pub fn Patience.record(edit self, misses: F64) {
  @steps_left -= 1
  if misses < @to_beat { (@to_beat, @steps_left) = (misses / 2.0, @max_wait) }
}

pub fn Patience.has_run_out(self) -> Bool { @steps_left <= 0 }
