// Writes a market of four families of 100 series as text.

import ../samples/smooth
import ../samples/spreadsheet { check }

fn main() { check(smooth.families(4, 100, 0.001, 0.5), 2, 0.15) }
