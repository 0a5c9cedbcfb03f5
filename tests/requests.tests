// Tolerances and samples that several tests ask for.

import corrpack { Exposure, Guarantee, Tolerance }

pub const exactly = Tolerance { risk: 0.0, correlation: 0.0 }
pub const everyday = Tolerance { risk: 0.01, correlation: 0.1 }
pub const usual_guarantee = Guarantee { share: 0.05, floor: 0.001 }
pub const guaranteed = Tolerance { ..everyday, guarantee: usual_guarantee }

pub fn spread(long: Str, short: Str) -> Exposure {
  Exposure { name: "spread", amounts: [(long, 1e6), (short, -1e6)] }
}
