// Writes drawn markets of 400 to 600 series as text. The gate doesn't run this, as it takes minutes
// unless it's optimized.

import random
import ../samples/smooth
import ../samples/spreadsheet { check }

fn main() {
  for seed in 0..24 {
    var rng = random.new(seed)
    size = rng.between(400, 600)
    members = 2.0.pow(1.0 + 7.0 * rng.float()).to_int_clamped(2, 256)
    weight_step = 0.1.pow(0.3 + 1.2 * rng.float()) / F64(members)
    check(smooth.families(size / members, members, weight_step, rng.float()), 2, 0.08)
  }
}
