// Encodes ten forward curves of 20 months, with one stale correlation.

import corrpack { Table, Tolerance }
import ../samples/smooth

fn main() {
  var rows = smooth.curves(10, 20, 0.9998)
  (rows[0][20], rows[20][0]) = (0.5, 0.5)
  source = Table.new(List.filled_by(200, row => "s{row}"), rows)
  samples = smooth.spreads_and_butterflies(10, 20)
  tolerance = Tolerance { risk: 0.01, correlation: 0.34 }
  restored = corrpack.decode(corrpack.encode(source, samples, tolerance).bytes)
  corrpack.verify(restored, source, samples, tolerance)
}
