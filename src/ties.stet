// Ties the layers to wells. A well changes only speeds, and by at most a factor of two, so no well
// can make a later echo shallower.
import ./stack { Layer, Stack }
import ./units { Depth, Distance, Position, depth_per_mm, max_speed }
import ./wells { Well }

// At the well, the grid makes a layer `thickness` thick, and that needs multiplying by `factor`.
data Correction { factor: F64, thickness: Depth }

// A layer has no correction if it's absent at the well, or below the last top that was fitted.
// `misfits` has the layers whose tops were left out, since no likely speed fits them.
pub type Tie {
  pub readonly position: Position,
  corrections: List<Correction?>,
  pub readonly misfits: List<Int>,
}

// `stack` is what the grid gives at the well. The layers between two known tops share one factor.
pub fn Tie.new(well: Well, stack: Stack) -> Tie {
  var corrections = List<Correction?>.filled(well.tops.size, none), misfits = List<Int>()
  var fitted = 0, fitted_depth = 0
  for layer, top in well.tops {
    depth = top else continue
    drilled = depth - fitted_depth
    expected = stack.top_depths[layer] - stack.top_depths[fitted]
    if drilled == 0 and expected < depth_per_mm { continue }  // Both say that nothing lies between.
    if not is_within_factor_of_two(drilled, expected) {
      misfits.push(layer)
      continue
    }

    for between in fitted..layer {
      thickness = thickness_of(stack, between)
      if thickness > 0 {
        corrections[between] = Correction { factor: F64(drilled) / F64(expected), thickness }
      }
    }

    (fitted, fitted_depth) = (layer, depth)
  }

  Tie { position: well.position, corrections, misfits }
}

fn is_within_factor_of_two(a: i128, b: i128) -> Bool { a <= 2 * b and b <= 2 * a }

fn thickness_of(stack: Stack, layer: Int) -> Depth {
  stack.top_depths[layer + 1] - stack.top_depths[layer]
}

// A well's correction is in full at the well, and fades smoothly to nothing at `radius`.
pub data Ties { all: List<Tie> = [], radius: Distance = 0 }

// `closeness` is the square of the distance as a share of the radius, so it's 0 only at the well.
data Nearby { tie: read Tie, closeness: F64 }

pub fn Ties.adjust(self, stack: Stack, position: Position) -> Stack {
  claim result.layers.size == stack.layers.size
  claim every i in 0..stack.layers.size { result.layers[i].top == stack.layers[i].top }
  claim if every tie in @all { is_beyond(tie.position, position, @radius) } { result == stack }

  var nearby = List<Nearby>()
  reach = i128(@radius) * @radius
  for tie in @all {
    (dx, dy) = (i128(tie.position.x - position.x), i128(tie.position.y - position.y))
    squared = dx * dx + dy * dy
    if squared < reach {
      nearby.push(Nearby { tie, closeness: F64(squared) / F64(reach) })
    }
  }

  if nearby.is_empty() { return stack }
  Stack.new(List.filled_by(stack.layers.size, i => {
    speed = F64(stack.layers[i].speed) * blended_factor(nearby, stack, i)
    Layer {
      top: stack.layers[i].top,
      speed: speed.round().to_int(1, max_speed) else panic("twice a grid's speed is a Speed"),
    }
  }))
}

spec fn is_beyond(a: Position, b: Position, radius: Int) -> Bool {
  (a.x - b.x) * (a.x - b.x) + (a.y - b.y) * (a.y - b.y) >= radius * radius
}

// A weighted mean of the wells' factors and the grid's own, which is 1 and has a weight of 1.
fn blended_factor(nearby: [Nearby], stack: Stack, layer: Int) -> F64 {
  var sum = 1.0, weights = 1.0
  for well in nearby {
    correction = well.tie.corrections[layer] else continue
    factor = correction.factor_for(thickness_of(stack, layer))
    if well.closeness == 0.0 { return factor }

    // With this weight, a lone well gets (1 - closeness)² of the say.
    weight = (1.0 - well.closeness).powi(2) / (well.closeness * (2.0 - well.closeness))
    sum += weight * factor
    weights += weight
  }

  sum / weights
}

// Where the layer is thicker than at the well, it changes by the same meters and not the same
// share. Otherwise a small error where a wedge is thin would be a huge one where it's thick.
fn Correction.factor_for(self, thickness: Depth) -> F64 {
  if thickness <= @thickness { return @factor }
  1.0 + (@factor - 1.0) * F64(@thickness) / F64(thickness)
}
