// The plain solver, for whatever search.stet can't do, and for the tests to compare that with. It
// uses conjugate gradients with a changing set of touching patches, after Polonsky and Keer (Wear
// 231, 1999). It only proposes an answer. Whether that has converged is for contact.stet to decide.
import math
import ./influence { Influence }

// The search stops when the gaps' errors, as a root sum of squares, are this share of the approach.
pub const target_error = 1e-7

// A step that still raises the energy at a millionth of its size only does so by rounding.
const most_halvings = 20

pub data Proposal { pressures: List<F64>, iterations: Size }

// A height is a separation plus a deflection, so it's level across a solved contact.
data State { pressures: List<F64>, heights: List<F64> }

fn State.find_heights(edit self, influence: Influence, separations: [F64]) {
  influence.deflect(@pressures, edit @heights)
  add_scaled(edit @heights, separations, 1.0)
}

// Returns the mean of the values at the patches that have pressure.
simd fn touching_mean(values: [F64], pressures: [F64], touching: F64) -> F64 {
  math.sum_of_pairs(values, pressures, (value, pressure) => if pressure > 0.0 {
    value
  } else {
    0.0
  }) / touching
}

simd fn touching_count(pressures: [F64]) -> F64 {
  math.sum_of(pressures, pressure => if pressure > 0.0 { 1.0 } else { 0.0 })
}

// A touching patch is wrong by any gap that it has, and a clear one only by an overlap.
simd fn find_errors(edit errors: [F64], heights: [F64], pressures: [F64], approach: F64) {
  require heights.size == errors.size, pressures.size == errors.size

  for i in 0..errors.size {
    gap = heights[i] - approach
    errors[i] = if (pressures[i] > 0.0) | (gap < 0.0) { gap } else { 0.0 }
  }
}

// Turns the direction against the errors, keeping `momentum` times the last one where there's
// pressure. The touching patches then give up its total, so that a step doesn't change the load.
simd fn steer(
  edit direction: [F64],
  errors: [F64],
  pressures: [F64],
  momentum: F64,
  touching: F64,
) {
  require errors.size == direction.size, pressures.size == direction.size

  for i in 0..direction.size {
    kept = momentum * direction[i]
    direction[i] = (if pressures[i] > 0.0 { kept } else { 0.0 }) - errors[i]
  }

  excess = math.sum(direction) / touching
  for i in 0..direction.size {
    direction[i] -= if pressures[i] > 0.0 { excess } else { 0.0 }
  }
}

simd fn add_scaled(edit values: [F64], more: [F64], scale: F64) {
  require more.size == values.size

  for i in 0..values.size { values[i] = more[i].mul_add(scale, values[i]) }
}

// Lets go of the patches that are pulling, and scales the others to `total`. Returns false, having
// changed nothing, if there were none.
simd fn release_pulling(edit pressures: [F64], total: F64) -> Bool {
  if math.sum_of(pressures, pressure => if pressure < 0.0 { 1.0 } else { 0.0 }) == 0.0 {
    return false
  }

  scale = total / math.sum_of(pressures, pressure => if pressure > 0.0 { pressure } else { 0.0 })
  for edit pressure in pressures {
    pressure = if pressure > 0.0 { pressure * scale } else { 0.0 }
  }

  true
}

// Returns twice what the energy gains from one state to another with the same load. Any `level`
// gives the same answer, and one near the heights loses least to rounding.
simd fn energy_gain(from: State, to: State, level: F64) -> F64 {
  var gain = 0.0
  for i, pressure in to.pressures {
    gain += (pressure - from.pressures[i]) * ((from.heights[i] - level) + (to.heights[i] - level))
  }

  gain
}

// Returns pressures in MPa that add up to `total`, for surfaces that are `separations` mm apart
// before they deform. Both are half grids.
pub fn solve(
  influence: Influence,
  separations: [F64],
  total: F64,
  max_iterations: Size,
) -> Proposal {
  size = separations.size
  closest = separations.min() else panic("a grid has at least one patch")
  zeros = List.filled(size, 0.0)
  var now = State { pressures: List.filled(size, total / F64(size)), heights: zeros }
  now.find_heights(influence, separations)

  // `response` is the deflection that `direction` causes.
  var next = copy now, errors = copy zeros, last_errors = copy zeros
  var direction = copy zeros, response = copy zeros
  var last_error = F64.infinity()

  for iteration in 0..max_iterations {
    touching = touching_count(now.pressures)
    approach = touching_mean(now.heights, now.pressures, touching)
    swap(edit errors, edit last_errors)
    find_errors(edit errors, now.heights, now.pressures, approach)
    error = math.dot(errors, errors)

    // This is also the way out if the numbers have overflowed, and the error isn't a number.
    if not (error.sqrt() > target_error * (approach - closest)) {
      return Proposal { pressures: now.pressures, iterations: iteration }
    }

    // Polak and Ribiere's momentum fades by itself when the touching patches change a lot. It's
    // dropped if it would lead uphill.
    momentum = max((error - math.dot(errors, last_errors)) / last_error, 0.0)
    last_error = error
    steer(edit direction, errors, now.pressures, momentum, touching)
    if math.dot(errors, direction) >= 0.0 {
      steer(edit direction, errors, now.pressures, 0.0, touching)
    }

    influence.deflect(direction, edit response)
    var step = -math.dot(errors, direction) / math.dot(response, direction)

    // Letting go of patches can undo more than the step gained, and then the solver could circle
    // for ever. So the step is halved until the energy doesn't rise.
    for _ in 0..=most_halvings {
      next.pressures.copy_from(now.pressures)
      add_scaled(edit next.pressures, direction, step)
      if not release_pulling(edit next.pressures, total) {
        next.heights.copy_from(now.heights)
        add_scaled(edit next.heights, response, step)
        break
      }

      next.find_heights(influence, separations)
      if not (energy_gain(now, next, approach) > 0.0) { break }
      step /= 2.0
    }

    swap(edit now, edit next)
  }

  Proposal { pressures: now.pressures, iterations: max_iterations }
}
