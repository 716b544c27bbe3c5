// The terms and the lemmas that the proofs about wells use along the way.
part of ties

// Whether each of the first `count` layers that has a correction is scaled by it. That's what
// happens at the well, where no layer is thicker than at the well.
spec fn follows(tied: Stack, stack: Stack, corrections: [Correction?], count: Int) -> Bool {
  count <= corrections.size
    and corrections.size == stack.layers.size
    and is_half_to_twice(tied.layers, stack.layers)
    and has_same_tops(tied, stack)
    and every i in 0..count {
      if corrections[i] is some(correction)
          and correction.thickness == stack.top_depths[i + 1] - stack.top_depths[i] {
        is_scaled(
          tied.layers[i].speed,
          stack.layers[i].speed,
          correction.drilled,
          correction.expected,
        )
      }
    }
}

// To within 1 mm/s.
spec fn is_scaled(tied: Int, untied: Int, drilled: Int, expected: Int) -> Bool {
  (tied * expected - untied * drilled).abs() <= expected
}

// Whether the position is at this well, and at no other.
spec fn is_at(nearby: [Nearby], tie: Tie) -> Bool {
  (any well in nearby { well.closeness == 0.0 }) and every well in nearby {
    if well.closeness == 0.0 { well.tie.corrections == tie.corrections }
  }
}

spec fn can_blend(nearby: [Nearby], stack: Stack, layer: Int) -> Bool {
  0 <= layer < stack.layers.size and every well in nearby {
    well.tie.layer_count() == stack.layers.size
      and (well.closeness == 0.0 or 1e-20 <= well.closeness <= 1.0)
  }
}

// Whether the position is at a well that has this correction, and where the layer is as thick.
spec fn is_in_full(nearby: [Nearby], stack: Stack, layer: Int, correction: Correction) -> Bool {
  0 <= layer < stack.layers.size - 1
    and correction.thickness == stack.top_depths[layer + 1] - stack.top_depths[layer]
    and (any well in nearby { well.closeness == 0.0 })
    and every well in nearby {
      if well.closeness == 0.0 {
        layer < well.tie.corrections.size and well.tie.corrections[layer] == correction
      }
    }
}

// Whether `sum / weights` is from a half to two, but for the rounding in `count` steps.
spec fn is_mean(sum: F64, weights: F64, count: Int) -> Bool {
  0 <= count <= most_proved_wells
    and 1.0 <= weights <= 1.0 + F64(count) * 2e21
    and weights * (0.499999999999 - F64(count) * 1e-14) <= sum
    and sum <= weights * (2.000000000001 + F64(count) * 1e-14)
}

proof fn mean_of_one_more(sum: F64, weights: F64, count: Int, weight: F64, factor: F64) {
  require is_mean(sum, weights, count), count < most_proved_wells
  require 0.0 <= weight <= 1e21, 0.4999999999999 <= factor <= 2.0000000000001
  claim is_mean(sum + weight * factor, weights + weight, count + 1)
}

spec fn has_same_tops(tied: Stack, stack: Stack) -> Bool {
  tied.layers.size == stack.layers.size
    and every i in 0..stack.layers.size { tied.layers[i].top == stack.layers[i].top }
}

proof fn at_most_doubled(tied: Stack, stack: Stack, upper: Int, lower: Int) {
  require has_same_tops(tied, stack), is_half_to_twice(tied.layers, stack.layers)
  require 0 <= upper <= lower < stack.layers.size
  claim 0
    <= tied.top_depths[lower] - tied.top_depths[upper]
    <= 2 * (stack.top_depths[lower] - stack.top_depths[upper])

  if upper < lower { at_most_doubled(tied, stack, upper, lower - 1) }
}

// Scaling the speeds between two tops scales the distance between them.
proof fn scaled_alike(
  tied: Stack,
  stack: Stack,
  upper: Int,
  lower: Int,
  drilled: Int,
  expected: Int,
) {
  require has_same_tops(tied, stack), 0 <= upper <= lower < stack.layers.size, expected > 0
  require every i in upper..lower {
    stack.top_depths[i + 1] <= stack.top_depths[i]
      or is_scaled(tied.layers[i].speed, stack.layers[i].speed, drilled, expected)
  }

  claim (
    (tied.top_depths[lower] - tied.top_depths[upper]) * expected
      - (stack.top_depths[lower] - stack.top_depths[upper]) * drilled
  ).abs() <= (stack.layers[lower].top - stack.layers[upper].top) * expected

  if upper < lower {
    scaled_alike(tied, stack, upper, lower - 1, drilled, expected)
    time = stack.layers[lower].top - stack.layers[lower - 1].top
    error = tied.layers[lower - 1].speed * expected - stack.layers[lower - 1].speed * drilled
    prove tied.top_depths[lower] == tied.top_depths[lower - 1] + time * tied.layers[lower - 1].speed
    prove time == 0 or (time > 0 and error.abs() <= expected)
  }
}

// Divides each side of scaled_alike's claim by `expected`.
proof fn cancel(found: Int, drilled: Int, slack: Int, expected: Int) {
  require expected > 0, (found * expected - expected * drilled).abs() <= slack * expected
  claim (found - drilled).abs() <= slack
}

proof fn scaling_by_a_ratio(tied: Speed, speed: GridSpeed, drilled: Depth, expected: Depth) {
  require expected > 0, drilled <= 2 * expected, expected <= 2 * drilled
  require (F64(tied) - F64(speed) * (F64(drilled) / F64(expected))).abs() <= 0.51
  claim is_scaled(tied, speed, drilled, expected)
}
