// Counts what's doubtful about the places that were looked at. A survey has millions of traces, so
// each kind of trouble gets one line, with its worst or first example.
import ./crossing
import ./grid { Grid }
import ./units { Position, Time }

data Crossed { count: Int, worst: Time, worst_place: Text }
data Outside { count: Int, first_place: Text }

// `noun` says what the places are, such as "trace". `crossed` is keyed by the upper and lower
// layer.
pub type Tally { noun: Text, crossed: Map<(Int, Int), Crossed> = Map(), outside: Outside? = none }

pub fn Tally.new(noun: Str) -> Tally { Tally { noun } }

pub fn Tally.inspect(edit self, layers: Grid, position: Position, place: Str) {
  if not layers.covers(position) {
    if edit @outside is some(outside) {
      outside.count += 1
    } else {
      @outside = Outside { count: 1, first_place: place }
    }
  }

  column = layers.column_at(position)
  for lower, found in crossing.find(column) {
    if found is none { continue }
    for upper in 0..lower {
      overlap = column[upper].top - column[lower].top
      if overlap <= 0 { continue }
      edit seen =
        @crossed.get_or_insert((upper, lower), Crossed { count: 0, worst: 0, worst_place: "" })
      seen.count += 1
      if overlap > seen.worst { (seen.worst, seen.worst_place) = (overlap, place) }
    }
  }
}

pub fn Tally.lines(self, layers: Grid) -> List<Text> {
  var lines = List<Text>()
  for (upper, lower), seen in @crossed {
    lines.push(
      "the top of {layers.names[lower]} crosses above the top of {layers.names[upper]} "
        + "at {@counted(seen.count)}, by up to {units.time_text(seen.worst)} ms at {seen.worst_place}"
    )
  }

  if @outside is some(outside) {
    lines.push(
      "the grid's nearest edge was used for {@counted(outside.count)} outside it, "
        + "starting with {outside.first_place}"
    )
  }

  lines
}

fn Tally.counted(self, count: Int) -> Text { count.with_noun(@noun, "{@noun}s") }

// Tops can only cross between nodes if they cross at one, so this shows where to mend the grid.
pub fn about_grid(layers: Grid) -> List<Text> {
  var tally = Tally.new("grid node")
  for position in layers.node_positions() { tally.inspect(layers, position, position.text()) }
  tally.lines(layers)
}
