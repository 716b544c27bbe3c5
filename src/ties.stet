// Ties the layers to wells. A well changes only speeds, and by at most a factor of two, so no well
// can make a later echo shallower.
part proofs/ties

import ./stack { Layer, Stack, has_grid_speeds }
import ./units { Depth, Distance, GridSpeed, Position, Speed, depth_per_mm, max_speed }
import ./wells { Well }

// At the well, the grid makes a layer `thickness` thick. The well's tops above and below it are
// `drilled` apart, where the grid has `expected`.
data Correction { drilled: Depth, expected: Depth, thickness: Depth }
  where thickness > 0 and expected > 0 and is_within_factor_of_two(drilled, expected)

// A layer has no correction if it's absent at the well, or below the last top that was fitted.
// `misfits` has the layers whose tops were left out, since no likely speed fits them.
pub type Tie {
  pub readonly position: Position,
  corrections: List<Correction?>,
  pub readonly misfits: List<Int>,
}
  claim @corrections.size > 0 and @corrections[@corrections.size - 1] is none

pub spec fn Tie.layer_count(self) -> Int { @corrections.size }

// Whether `tied` is `stack` with this tie's corrections applied in full.
pub spec fn Tie.is_followed_by(self, tied: Stack, stack: Stack) -> Bool {
  follows(tied, stack, @corrections, @corrections.size - 1)
}

// Speeds are rounded to 1 mm/s, so a top may miss by 0.5 mm for each second of its echo time, which
// as a Depth is the Time itself. It may miss by 2 mm more, under a sliver that the well lacks.
pub spec fn is_met(tied: Stack, layer: Int, depth: Int) -> Bool {
  0 <= layer < tied.layers.size
    and (tied.top_depths[layer] - depth).abs() <= tied.layers[layer].top + 2 * depth_per_mm
}

pub spec fn meets_tops(tied: Stack, tops: [Depth?], misfits: [Int], count: Int) -> Bool {
  count <= tops.size and every layer in 0..count {
    if tops[layer] is some(depth) { misfits.has(layer) or is_met(tied, layer, depth) }
  }
}

// Whether following this tie brings each of the well's tops, but for the misfits, to its depth.
pub spec fn Tie.fits(self, well: Well, stack: Stack) -> Bool {
  every tied: Stack {
    if @is_followed_by(tied, stack) { meets_tops(tied, well.tops, @misfits, well.tops.size) }
  }
}

// `stack` is what the grid gives at the well. The layers between two known tops share one factor.
pub fn Tie.new(well: Well, stack: Stack) -> Tie {
  proved require well.tops.size == stack.layers.size
  claim result.position == well.position and result.layer_count() == stack.layers.size
  claim result.fits(well, stack)
  claim every layer in result.misfits {
    0 <= layer < well.tops.size and well.tops[layer] is not none
  }

  var corrections = List<Correction?>.filled(well.tops.size, none), misfits = List<Int>()
  var fitted = 0, fitted_depth = 0
  for layer, top in well.tops {
    invariant 0 <= fitted <= max(layer - 1, 0) and corrections.size == well.tops.size
    invariant every tied: Stack {
      if follows(tied, stack, corrections, fitted) {
        (tied.top_depths[fitted] - fitted_depth).abs() <= tied.layers[fitted].top
          and meets_tops(tied, well.tops, misfits, layer)
      }
    }

    depth = top else continue
    drilled = depth - fitted_depth
    expected = stack.top_depths[layer] - stack.top_depths[fitted]
    prove every tied: Stack {
      if follows(tied, stack, corrections, fitted) {
        0 <= tied.top_depths[layer] - tied.top_depths[fitted] <= 2 * expected
      }
    } by {
      at_most_doubled(tied, stack, fitted, layer)
    }

    if drilled == 0 and expected < depth_per_mm { continue }  // Both say that nothing lies between.
    if not is_within_factor_of_two(drilled, expected) {
      misfits.push(layer)
      continue
    }

    for between in fitted..layer {
      thickness = thickness_of(stack, between)
      if thickness > 0 {
        corrections[between] = Correction { drilled, expected, thickness }
      }
    }

    prove every tied: Stack {
      if follows(tied, stack, corrections, layer) {
        (tied.top_depths[layer] - depth).abs() <= tied.layers[layer].top
          and meets_tops(tied, well.tops, misfits, layer + 1)
      }
    } by {
      scaled_alike(tied, stack, fitted, layer, drilled, expected)
      cancel(
        tied.top_depths[layer] - tied.top_depths[fitted],
        drilled,
        tied.layers[layer].top - tied.layers[fitted].top,
        expected,
      )
    }

    (fitted, fitted_depth) = (layer, depth)
  }

  Tie { position: well.position, corrections, misfits }
}

fn is_within_factor_of_two(a: Int, b: Int) -> Bool { a <= 2 * i128(b) and b <= 2 * i128(a) }

fn thickness_of(stack: Stack, layer: Int) -> Depth {
  proved require 0 <= layer < stack.layers.size - 1

  stack.top_depths[layer + 1] - stack.top_depths[layer]
}

// A well's correction is in full at the well, and fades smoothly to nothing at `radius`.
pub data Ties { all: List<Tie> = [], radius: Distance = 0 }

// `closeness` is the square of the distance as a share of the radius, so it's 0 only at the well.
data Nearby { tie: read Tie, closeness: F64 }

// Rounding adds up over the wells near a position, so what's proved of the speeds has a limit.
pub const most_proved_wells = 1_000_000

// Half of an odd speed may be rounded down.
pub spec fn is_half_to_twice(tied: [Layer], untied: [Layer]) -> Bool {
  tied.size == untied.size
    and every i in 0..tied.size { untied[i].speed / 2 <= tied[i].speed <= 2 * untied[i].speed }
}

pub spec fn are_apart(all: [Tie]) -> Bool {
  every j in 0..all.size, i in 0..j { all[i].position != all[j].position }
}

pub fn Ties.adjust(self, stack: Stack, position: Position) -> Stack {
  proved require has_grid_speeds(stack.layers)
  proved require every tie in @all { tie.layer_count() == stack.layers.size }
  claim result.layers.size == stack.layers.size
  claim every i in 0..stack.layers.size { result.layers[i].top == stack.layers[i].top }
  claim if every tie in @all { is_beyond(tie.position, position, @radius) } { result == stack }
  claim if @all.size <= most_proved_wells { is_half_to_twice(result.layers, stack.layers) }

  // A layer keeps its speed unless a well in reach has a correction for it.
  claim every i in 0..stack.layers.size {
    if every tie in @all {
      is_beyond(tie.position, position, @radius) or tie.corrections[i] is none
    } {
      result.layers[i].speed == stack.layers[i].speed
    }
  }

  // At a well, its corrections apply in full, whatever the other wells say.
  claim if 0 < @radius and @all.size <= most_proved_wells and are_apart(@all) {
    every tie in @all {
      if tie.position == position { tie.is_followed_by(result, stack) }
    }
  }

  nearby = @near(position)
  if nearby.is_empty() { return stack }
  Stack.new(List.filled_by(stack.layers.size, i => Layer {
    top: stack.layers[i].top,
    speed: tied_speed(nearby, stack, i),
  }))
}

fn Ties.near(self, position: Position) -> List<Nearby> {
  claim result.size <= @all.size
  claim every well in result {
    any tie in @all {
      identical(tie, well.tie) and not is_beyond(tie.position, position, @radius)
    }
  }

  claim every well in result {
    0.0 <= well.closeness <= 1.0 and (well.closeness == 0.0 or well.closeness >= 1e-20)
  }

  claim if 0 < @radius and are_apart(@all) {
    every tie in @all {
      if tie.position == position { is_at(result, tie) }
    }
  }

  var nearby = List<Nearby>()
  reach = i128(@radius) * @radius
  for done, tie in @all {
    invariant every well in nearby {
      if well.closeness == 0.0 {
        any i in 0..done {
          @all[i].position == position and well.tie.corrections == @all[i].corrections
        }
      }
    }

    (dx, dy) = ((tie.position.x - position.x).abs(), (tie.position.y - position.y).abs())
    if i128(dx) * dx + i128(dy) * dy < reach {
      nearby.push(Nearby { tie, closeness: closeness_of(dx, dy, @radius) })
    }
  }

  nearby
}

fn closeness_of(dx: Distance, dy: Distance, radius: Distance) -> F64 {
  proved require radius > 0
  claim if dx == 0 and dy == 0 { result == 0.0 } else { 1e-20 <= result <= 1.0 }

  // Just inside a huge radius, rounding could take this past 1.
  min((F64(dx) * F64(dx) + F64(dy) * F64(dy)) / (F64(radius) * F64(radius)), 1.0)
}

fn tied_speed(nearby: [Nearby], stack: Stack, layer: Int) -> Speed {
  proved require can_blend(nearby, stack, layer) and has_grid_speeds(stack.layers)
  spec untied = stack.layers[layer].speed
  claim if nearby.size <= most_proved_wells { untied / 2 <= result <= 2 * untied }
  claim if every well in nearby { well.tie.corrections[layer] is none } { result == untied }
  claim every full: Correction {
    if is_in_full(nearby, stack, layer, full) {
      is_scaled(result, untied, full.drilled, full.expected)
    }
  }

  speed = scaled(stack.layers[layer].speed, blended_factor(nearby, stack, layer))

  prove every full: Correction {
    if is_in_full(nearby, stack, layer, full) {
      speed is some(tied) and is_scaled(tied, untied, full.drilled, full.expected)
    }
  } by {
    prove 0.49999998 <= F64(full.drilled) / F64(full.expected) <= 2.00000002
    if speed is some(tied) {
      scaling_by_a_ratio(tied, untied, full.drilled, full.expected)
    }
  }

  // So the panic is only there for more wells than that.
  prove if nearby.size <= most_proved_wells { speed is not none }
  speed else panic("twice a grid's speed is a Speed")
}

fn scaled(speed: GridSpeed, factor: F64) -> Speed? {
  claim if 0.49999998 <= factor <= 2.00000002 {
    result is some(tied)
      and speed / 2 <= tied <= 2 * speed
      and (F64(tied) - F64(speed) * factor).abs() <= 0.51
  }

  claim if factor == 1.0 { result == speed }

  (F64(speed) * factor).round().to_int(1, max_speed)
}

pub spec fn is_beyond(a: Position, b: Position, radius: Int) -> Bool {
  (a.x - b.x) * (a.x - b.x) + (a.y - b.y) * (a.y - b.y) >= radius * radius
}

// A weighted mean of the wells' factors and the grid's own, which is 1 and has a weight of 1.
fn blended_factor(nearby: [Nearby], stack: Stack, layer: Int) -> F64 {
  proved require can_blend(nearby, stack, layer)
  claim if nearby.size <= most_proved_wells { 0.49999998 <= result <= 2.00000002 }
  claim if every well in nearby { well.tie.corrections[layer] is none } { result == 1.0 }
  claim every full: Correction {
    if is_in_full(nearby, stack, layer, full) {
      identical(result, F64(full.drilled) / F64(full.expected))
    }
  }

  var sum = 1.0, weights = 1.0
  for done, well in nearby {
    invariant if done <= most_proved_wells { is_mean(sum, weights, done) }
    invariant if every i in 0..done { nearby[i].tie.corrections[layer] is none } {
      sum == 1.0 and weights == 1.0
    }

    invariant every i in 0..done {
      nearby[i].closeness != 0.0 or nearby[i].tie.corrections[layer] is none
    }

    correction = well.tie.corrections[layer] else continue
    factor = correction.factor_for(thickness_of(stack, layer))
    if well.closeness == 0.0 { return factor }

    weight = weight_for(well.closeness)
    proof if done < most_proved_wells { mean_of_one_more(sum, weights, done, weight, factor) }
    sum += weight * factor
    weights += weight
  }

  sum / weights
}

// With this weight, a lone well gets (1 - closeness)² of the say.
fn weight_for(closeness: F64) -> F64 {
  proved require 1e-20 <= closeness <= 1.0
  claim 0.0 <= result <= 1e21

  (1.0 - closeness).powi(2) / (closeness * (2.0 - closeness))
}

// Where the layer is thicker than at the well, it changes by the same meters and not the same
// share. Otherwise a small error where a wedge is thin would be a huge one where it's thick.
fn Correction.factor_for(self, thickness: Depth) -> F64 {
  claim 0.4999999999999 <= result <= 2.0000000000001
  claim if thickness <= @thickness { identical(result, F64(@drilled) / F64(@expected)) }

  factor = F64(@drilled) / F64(@expected)
  if thickness <= @thickness { return factor }
  1.0 + (factor - 1.0) * F64(@thickness) / F64(thickness)
}
