// Walks downhill to a point that's good enough, and learns how the ground bends from its last few
// steps (the L-BFGS method).

import ./matrix { Matrix, dot, minus, plus }
import ./patience { Patience }

// More steps than this take longer to go through than they save.
const remembered = 12

// A step that's too long is cut to a third, at most this many times.
const most_cuts = 30

// What a survey finds at one point. The height is never negative.
pub data Ground { height: F64, slope: Matrix, is_good_enough: Bool }

// One step that was taken, and how the slope changed along it.
data Step { move: Matrix, bend: Matrix, curvature: F64 }

// Returns none if it gets stuck, or when `max_wait` steps haven't halved the height.
pub fn descend(take start: Matrix, max_wait: Int, survey: fn(Matrix) -> Ground) -> Matrix? {
  var point = start, ground = survey(point), steps = List<Step>()
  var patience = Patience.new(max_wait)
  while not ground.is_good_enough {
    patience.record(ground.height)
    if patience.has_run_out() { return none }

    way = way_down(ground.slope, steps)
    rate = dot(way, ground.slope)
    if not (rate < 0.0) { return none }

    // A step has to fall by a small part of what the slope promised, at least.
    var length = 1.0, next = plus(point, way, length), ahead = survey(next), cuts = 0
    while not (ahead.height <= ground.height + 1e-4 * length * rate) {
      if cuts == most_cuts { return none }
      cuts += 1
      length /= 3.0
      next = plus(point, way, length)
      ahead = survey(next)
    }

    (move, bend) = (minus(next, point), minus(ahead.slope, ground.slope))
    curvature = dot(move, bend)
    if curvature > 0.0 { steps.push(Step { move, bend, curvature }) }
    if steps.size > remembered { _ = steps.remove(0) }
    (point, ground) = (next, ahead)
  }

  point
}

// Returns the step to the lowest point, if the ground bends as it did along these steps.
simd fn way_down(slope: Matrix, steps: [Step]) -> Matrix {
  var way = slope.map(row => row.map(entry => -entry))
  last = steps.last() else return way

  var shares = List.filled(steps.size, 0.0)
  for at, step in reverse steps {
    shares[at] = dot(step.move, way) / step.curvature
    way = plus(way, step.bend, -shares[at])
  }

  scale = last.curvature / dot(last.bend, last.bend)
  way = way.map(row => row.map(entry => scale * entry))
  for at, step in steps {
    way = plus(way, step.move, shares[at] - dot(step.bend, way) / step.curvature)
  }

  way
}
