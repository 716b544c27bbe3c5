// Finds and settles layer tops that cross each other.
import ./grid { Column }
import ./stack { Layer, is_stacked }
import ./units { Time }

spec fn describes(crossed: Size?, column: [Layer], lower: Int) -> Bool {
  if not (0 <= lower < column.size) { return false }
  match crossed {
    some(latest) => latest < lower
      and column[latest].top > column[lower].top
      and every upper in 0..lower { column[upper].top <= column[latest].top }
    none => every upper in 0..lower { column[upper].top <= column[lower].top }
  }
}

// For each layer, returns the one whose top it crosses the most, or none if its top is in order.
pub fn find(column: Column) -> List<Size?> {
  claim result.size == column.size
  claim every lower in 0..column.size { describes(result[lower], column, lower) }

  var crossings = List<Size?>(), latest = 0
  for i, layer in column {
    invariant crossings.size == i and 0 <= latest <= max(i - 1, 0)
    invariant every upper in 0..i { column[upper].top <= column[latest].top }

    if layer.top < column[latest].top {
      crossings.push(latest)
    } else {
      crossings.push(none)
      latest = i
    }
  }

  crossings
}

// Lowers each crossed top to the latest top above it. So younger rock cuts into older, as erosion
// does, and the layers between the two thin to nothing.
pub fn settle(column: Column) -> List<Layer> {
  claim is_stacked(result) and result.size == column.size
  claim every i in 0..column.size { result[i].speed == column[i].speed }
  claim every i in 1..column.size { result[i].top == max(column[i].top, result[i - 1].top) }

  var layers = List<Layer>(), latest: Time = 0
  for done, layer in column {
    invariant layers.size == done and latest == if done == 0 { 0 } else { layers[done - 1].top }

    latest = max(latest, layer.top)
    layers.push(Layer { top: latest, speed: layer.speed })
  }

  layers
}
