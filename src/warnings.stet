// Counts what's doubtful about the places that were looked at. A survey has millions of traces, so
// each kind of trouble gets one line, with its worst or first example.
import ./crossing
import ./grid { Grid }
import ./stack { Layer }
import ./units { Position, Time }

data Crossed { count: Int, worst: Time, worst_place: Text }
data Places { count: Int, first_place: Text }

// `noun` says what the places are, such as "trace". `crossed` is keyed by the upper and lower
// layer.
pub type Tally {
  noun: Text,
  grid: read Grid,
  crossed: Map<(Int, Int), Crossed> = Map(),
  outside: Places? = none,
  coarse: Places? = none,  // the traces that the output's step is too coarse for
  cut_off: Text? = none,   // the trace whose line had no line feed
  at_zero: Int? = 0,       // how many SEG-Y positions were noted, or none once one isn't (0, 0)
}
  claim every pair, _ in @crossed { 0 <= pair.0 < pair.1 < @grid.names.size }

pub fn Tally.new(noun: Str, layers: Grid) -> Tally { Tally { noun, grid: layers } }

pub fn Tally.inspect(edit self, position: Position, place: Str) {
  spec layers = (old @grid).column_at(position)
  claim identical(@grid, old @grid)

  // Each pair of tops that cross here is counted once, and no other pair is.
  claim every lower in 0..layers.size, upper in 0..lower {
    follows(
      @crossed.get((upper, lower)),
      (old @crossed).get((upper, lower)),
      layers[upper].top - layers[lower].top,
      place,
    )
  }

  claim if @grid.covers(position) {
    @outside == old @outside
  } else {
    has_one_more(@outside, old @outside, place)
  }

  if not @grid.covers(position) { count_place(edit @outside, place) }

  column = @grid.column_at(position)
  for lower, found in crossing.find(column) {
    invariant every below in 0..column.size, above in 0..below {
      follows(
        @crossed.get((above, below)),
        (old @crossed).get((above, below)),
        if below < lower { column[above].top - column[below].top } else { 0 },
        place,
      )
    }

    if found is not none { count_crossings(edit @crossed, column, lower, place) }
  }
}

spec fn has_one_more(now: Places?, was: Places?, place: [u8]) -> Bool {
  now is some(after) and match was {
    some(earlier) => after.count == earlier.count + 1 and after.first_place == earlier.first_place
    none => after.count == 1 and after.first_place == place
  }
}

fn count_place(edit places: Places?, place: Str) {
  claim has_one_more(places, old places, place)

  if edit places is some(seen) {
    seen.count += 1
  } else {
    places = Places { count: 1, first_place: place }
  }
}

// Whether `now` is what `was` becomes at a place where two tops overlap by this much, if at all.
spec fn follows(now: Crossed?, was: Crossed?, overlap: Int, place: [u8]) -> Bool {
  if overlap <= 0 { return now == was }
  some(after) = now else return false
  match was {
    some(earlier) => after.count == earlier.count + 1
      and after.worst == max(Int(earlier.worst), overlap)
      and after.worst_place
        == if overlap > earlier.worst { place } else { earlier.worst_place.bytes }
    none => after.count == 1 and after.worst == overlap and after.worst_place == place
  }
}

// Counts the top of layer `lower` against each of those above it.
fn count_crossings(
  edit crossed: Map<(Int, Int), Crossed>,
  column: [Layer],
  lower: Int,
  place: Str,
) {
  proved require 0 <= lower < column.size
  claim every pair: (Int, Int) {
    follows(
      crossed.get(pair),
      (old crossed).get(pair),
      overlap_of(pair, column, lower, lower),
      place,
    )
  }

  for upper in 0..lower {
    invariant every pair: (Int, Int) {
      follows(
        crossed.get(pair),
        (old crossed).get(pair),
        overlap_of(pair, column, lower, upper),
        place,
      )
    }

    overlap = column[upper].top - column[lower].top
    if overlap <= 0 { continue }
    edit seen =
      crossed.get_or_insert((upper, lower), Crossed { count: 0, worst: 0, worst_place: "" })
    seen.count += 1
    if overlap > seen.worst { (seen.worst, seen.worst_place) = (overlap, place) }
  }
}

// A pair's overlap if it's of layer `lower` and one of the first `count`, and otherwise 0.
spec fn overlap_of(pair: (Int, Int), column: [Layer], lower: Int, count: Int) -> Int {
  if pair.1 == lower and 0 <= pair.0 < count <= lower < column.size {
    column[pair.0].top - column[lower].top
  } else {
    0
  }
}

pub fn Tally.note_coarse(edit self, trace: Str) {
  claim has_one_more(@coarse, old @coarse, trace)

  count_place(edit @coarse, trace)
}

pub fn Tally.note_cut_off(edit self, trace: Str) { @cut_off = trace }

// The bytes that a SEG-Y header doesn't use are 0, so reading the wrong ones tends to give (0, 0).
pub fn Tally.note_segy_position(edit self, position: Position) {
  if position != Position { x: 0, y: 0 } { @at_zero = none }
  if edit @at_zero is some(count) { count += 1 }
}

pub fn Tally.lines(self) -> List<Text> {
  claim result.size
    == @crossed.size
      + one_if(@outside is not none)
      + one_if(@coarse is not none)
      + one_if(@cut_off is not none)
      + one_if(@at_zero is some(count) and count >= 2)
  claim every pair, _ in @crossed {
    tells_of_crossing(result, @grid.names[pair.0], @grid.names[pair.1])
  }

  var lines = List<Text>()
  for (upper, lower), seen in @crossed {
    lines.push(
      "the top of {@grid.names[lower]} crosses above the top of {@grid.names[upper]} "
        + "at {@counted(seen.count)}, by up to {units.time_text(seen.worst)} ms at {seen.worst_place}"
    )
  }

  if @outside is some(outside) {
    lines.push(
      "the grid's nearest edge was used for {@counted(outside.count)} outside it, "
        + "starting with {outside.first_place}"
    )
  }

  if @coarse is some(coarse) {
    lines.push(
      "echoes may have been lost between the output's depths in {@counted(coarse.count)}, "
        + "starting with {coarse.first_place}, so use a smaller --step"
    )
  }

  if @cut_off is some(trace) {
    lines.push(
      "the input may have been cut off, since its last trace, {trace}, doesn't end with a line break"
    )
  }

  if @at_zero is some(count) and count >= 2 {
    lines.push(
      "all {@counted(count)} are at (0, 0), so x and y may be at other bytes of their headers, "
        + "which --xy-bytes can name"
    )
  }

  lines
}

spec fn one_if(condition: Bool) -> Int {
  if condition { 1 } else { 0 }
}

spec fn tells_of_crossing(lines: [Text], upper: Str, lower: Str) -> Bool {
  any line in lines {
    line.starts_with("the top of {lower} crosses above the top of {upper} ")
  }
}

fn Tally.counted(self, count: Int) -> Text { count.with_noun(@noun, "{@noun}s") }

// Whether each pair of tops that cross anywhere, even between nodes, has a warning.
pub spec fn tells_of_every_crossing(lines: [Text], layers: Grid) -> Bool {
  every position: Position, upper: Int, lower: Int {
    if 0 <= upper < lower < layers.names.size and layers.crosses_at(position, upper, lower) {
      tells_of_crossing(lines, layers.names[upper], layers.names[lower])
    }
  }
}

// Tops can only cross between nodes if they cross at one, so this shows where to mend the grid.
pub fn about_grid(layers: Grid) -> List<Text> {
  claim tells_of_every_crossing(result, layers)

  var tally = Tally.new("grid node", layers)
  nodes = layers.node_positions()
  for done, node in nodes {
    invariant identical(tally.grid, layers)
    invariant every i in 0..done, lower in 0..layers.names.size, upper in 0..lower {
      if layers.crosses_at(nodes[i], upper, lower) { tally.crossed.has((upper, lower)) }
    }

    tally.inspect(node, node.text())
  }

  prove every position: Position, upper: Int, lower: Int {
    if layers.crosses_at(position, upper, lower) { tally.crossed.has((upper, lower)) }
  } by {
    grid.tops_only_cross_if_they_do_at_a_node(layers, nodes, upper, lower, position)
  }

  tally.lines()
}
