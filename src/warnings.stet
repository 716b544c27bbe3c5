// Counts what's doubtful about the places that were looked at. A survey has millions of traces, so
// each kind of trouble gets one line, with its worst or first example.
import ./crossing
import ./grid { Grid }
import ./stack { Layer }
import ./units { Position, Time }

data Crossed { count: Int, worst: Time, worst_place: Text }
pub data Places { count: Int, first_place: Text }

// `noun` says what the places are, such as "trace". `crossed` is keyed by the upper and lower
// layer.
pub type Tally {
  noun: Text,
  grid: read Grid,
  crossed: Map<(Int, Int), Crossed> = Map(),
  outside: Places? = none,
}
  claim every pair, _ in @crossed { 0 <= pair.0 < pair.1 < @grid.names.size }

pub fn Tally.new(noun: Str, layers: Grid) -> Tally { Tally { noun, grid: layers } }

pub fn Tally.inspect(edit self, position: Position, place: Str) {
  spec layers = (old @grid).column_at(position)
  claim identical(@grid, old @grid)

  // Each pair of tops that cross here is counted once, and no other pair is.
  claim every lower in 0..layers.size, upper in 0..lower {
    follows(
      @crossed.get((upper, lower)),
      (old @crossed).get((upper, lower)),
      layers[upper].top - layers[lower].top,
      place,
    )
  }

  claim if @grid.covers(position) {
    @outside == old @outside
  } else {
    has_one_more(@outside, old @outside, place)
  }

  if not @grid.covers(position) { count_place(edit @outside, place) }

  column = @grid.column_at(position)
  for lower, found in crossing.find(column) {
    invariant every below in 0..column.size, above in 0..below {
      follows(
        @crossed.get((above, below)),
        (old @crossed).get((above, below)),
        if below < lower { column[above].top - column[below].top } else { 0 },
        place,
      )
    }

    if found is not none { count_crossings(edit @crossed, column, lower, place) }
  }
}

pub spec fn has_one_more(now: Places?, was: Places?, place: [u8]) -> Bool {
  now is some(after) and match was {
    some(earlier) => after.count == earlier.count + 1 and after.first_place == earlier.first_place
    none => after.count == 1 and after.first_place == place
  }
}

pub fn count_place(edit places: Places?, place: Str) {
  claim has_one_more(places, old places, place)

  if edit places is some(seen) {
    seen.count += 1
  } else {
    places = Places { count: 1, first_place: place }
  }
}

// Whether `now` is what `was` becomes at a place where two tops overlap by this much, if at all.
spec fn follows(now: Crossed?, was: Crossed?, overlap: Int, place: [u8]) -> Bool {
  if overlap <= 0 { return now == was }
  some(after) = now else return false
  match was {
    some(earlier) => after.count == earlier.count + 1
      and after.worst == max(Int(earlier.worst), overlap)
      and after.worst_place
        == if overlap > earlier.worst { place } else { earlier.worst_place.bytes }
    none => after.count == 1 and after.worst == overlap and after.worst_place == place
  }
}

// Counts the top of layer `lower` against each of those above it.
fn count_crossings(
  edit crossed: Map<(Int, Int), Crossed>,
  column: [Layer],
  lower: Int,
  place: Str,
) {
  proved require 0 <= lower < column.size
  claim every pair: (Int, Int) {
    follows(
      crossed.get(pair),
      (old crossed).get(pair),
      overlap_of(pair, column, lower, lower),
      place,
    )
  }

  for upper in 0..lower {
    invariant every pair: (Int, Int) {
      follows(
        crossed.get(pair),
        (old crossed).get(pair),
        overlap_of(pair, column, lower, upper),
        place,
      )
    }

    overlap = column[upper].top - column[lower].top
    if overlap <= 0 { continue }
    edit seen =
      crossed.get_or_insert((upper, lower), Crossed { count: 0, worst: 0, worst_place: "" })
    seen.count += 1
    if overlap > seen.worst { (seen.worst, seen.worst_place) = (overlap, place) }
  }
}

// A pair's overlap if it's of layer `lower` and one of the first `count`, and otherwise 0.
spec fn overlap_of(pair: (Int, Int), column: [Layer], lower: Int, count: Int) -> Int {
  if pair.1 == lower and 0 <= pair.0 < count <= lower < column.size {
    column[pair.0].top - column[lower].top
  } else {
    0
  }
}

pub fn Tally.lines(self) -> List<Text> {
  claim result.size == @line_count()
  claim @is_told_in(result)

  var lines = List<Text>()
  for (upper, lower), seen in @crossed {
    lines.push(
      "the top of {@grid.names[lower]} crosses above the top of {@grid.names[upper]} "
        + "at {@counted(seen.count)}, by up to {units.time_text(seen.worst)} ms at {seen.worst_place}"
    )
  }

  if @outside is some(outside) {
    lines.push(
      "the grid's nearest edge was used for {@counted(outside.count)} outside it, "
        + "starting with {outside.first_place}"
    )
  }

  lines
}

pub spec fn Tally.line_count(self) -> Int { @crossed.size + one_if(@outside is not none) }

// Whether each pair of tops that has crossed has a warning among these lines.
pub spec fn Tally.is_told_in(self, lines: [Text]) -> Bool {
  every pair, _ in @crossed {
    tells_of_crossing(lines, @grid.names[pair.0], @grid.names[pair.1])
  }
}

pub spec fn one_if(condition: Bool) -> Int {
  if condition { 1 } else { 0 }
}

spec fn tells_of_crossing(lines: [Text], upper: Str, lower: Str) -> Bool {
  any line in lines {
    line.starts_with("the top of {lower} crosses above the top of {upper} ")
  }
}

pub fn Tally.counted(self, count: Int) -> Text { count.with_noun(@noun, "{@noun}s") }

// Whether each pair of tops that cross anywhere, even between nodes, has a warning.
pub spec fn tells_of_every_crossing(lines: [Text], layers: Grid) -> Bool {
  every position: Position, upper: Int, lower: Int {
    if 0 <= upper < lower < layers.names.size and layers.crosses_at(position, upper, lower) {
      tells_of_crossing(lines, layers.names[upper], layers.names[lower])
    }
  }
}

// Tops can only cross between nodes if they cross at one, so this shows where to mend the grid.
pub fn about_grid(layers: Grid) -> List<Text> {
  claim tells_of_every_crossing(result, layers)

  var tally = Tally.new("grid node", layers)
  nodes = layers.node_positions()
  for done, node in nodes {
    invariant identical(tally.grid, layers)
    invariant every i in 0..done, lower in 0..layers.names.size, upper in 0..lower {
      if layers.crosses_at(nodes[i], upper, lower) { tally.crossed.has((upper, lower)) }
    }

    tally.inspect(node, node.text())
  }

  prove every position: Position, upper: Int, lower: Int {
    if layers.crosses_at(position, upper, lower) { tally.crossed.has((upper, lower)) }
  } by {
    grid.tops_only_cross_if_they_do_at_a_node(layers, nodes, upper, lower, position)
  }

  tally.lines()
}
