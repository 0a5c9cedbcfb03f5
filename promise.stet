// The numbers behind the rule of 90%: encoding has to succeed whenever some valid table is within
// that share of each allowance. Each part of the repair aims between that and the whole allowance,
// so that there's an answer to find, and room to store it.

import ./packed { unit }

// Settling brings each miss back to just this share.
pub const promised_share = 0.9

// Steering measures its misses from the first of these, and stops once all are within the second.
pub const steering_share = 0.92
pub const steered_enough_share = 0.97

// The repair's rounds look for a table within this share.
pub const rounds_share = 0.93

// Vectors whose factors will be split are settled within this share, and splitting has the rest.
pub const share_before_splitting = 0.99

expect promised_share < steering_share < steered_enough_share < share_before_splitting < 1.0
expect promised_share < rounds_share < share_before_splitting

// A repair's factors are split into this many parts. That brings a correlation within about 1e-10,
// and the rule leaves at least 1e-8 of room.
pub const repair_parts = 3

// Rounding the loadings moves an entry by about this much, so it can't stay in a narrower range.
pub const finest_range = 1.0 / F64(unit)

// An exposure to dozens of series may leave each entry less room than that, even when its risk has
// all the room that the rule asks for. Splitting the loadings gets down to this.
pub const finest_band = 1e-10
