// Limits the time and memory that counting one function's paths may take.
//
// A step is about the work of taking one state along one edge. Ten rules give a block up to 1,024
// states, and 500 blocks have up to 250,000 edges, so the limits leave room for those.

pub const max_states = 65_535
pub const max_steps = 300_000_000
pub const max_bytes = 250_000_000

// The rules would take more than that to count.
pub data TooTangled {}

// The tables aren't counted in `bytes_left`. They take two bytes for each step at most.
pub data Budget { steps_left: Int = max_steps, bytes_left: Int = max_bytes }

pub fn Budget.spend(edit self, steps: Int) {
  @steps_left -= steps
  if @steps_left < 0 { fail TooTangled {} }
}

pub fn Budget.hold(edit self, bytes: Int) {
  @bytes_left -= bytes
  if @bytes_left < 0 { fail TooTangled {} }
}

pub fn Budget.release(edit self, bytes: Int) { @bytes_left += bytes }
