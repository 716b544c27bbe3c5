// The supplied grid of layers, and the layers that it gives between its nodes.
import csv
import ./input { mistake }
import ./stack { Layer }
import ./units { Coordinate, Position }

// The layers at one position, as the grid gives them. Their tops may cross.
pub type Column = List<Layer> where it.size > 0 and it[0].top == 0

// `xs` and `ys` rise, and the node at (xs[i], ys[j]) is nodes[i][j]. Each node has one layer for
// each name, from the surface down.
pub type Grid {
  pub readonly names: List<Text>,
  xs: List<Coordinate>,
  ys: List<Coordinate>,
  nodes: List<List<Column>>,
}

data Row { x: Text, y: Text, layer: Text, top_ms: Text, speed: Text }
Row is csv.Csv

pub fn read(text: Str) -> Grid {
  var names = Set<Text>(), layers = Map<(Position, Text), Layer>()
  input.each_row<Row>(text, row => {
    position = input.read_position(row.x, row.y)
    if row.layer.is_empty() { fail mistake("the layer has no name") }
    if layers.has((position, row.layer)) {
      fail mistake("{row.layer} is given twice at {position.text()}")
    }

    names.add(row.layer)
    layers[(position, row.layer)] = Layer {
      top: input.read_time("top_ms", row.top_ms),
      speed: input.read_speed(row.speed),
    }
  })

  if layers.is_empty() { fail mistake("the grid has no layers") }
  arrange(names.keys(), layers)
}

fn arrange(take names: List<Text>, layers: Map<(Position, Text), Layer>) -> Grid {
  positions = layers.keys().map(key => key.0)
  xs = Set.of(positions.map(position => position.x)).keys().sorted()
  ys = Set.of(positions.map(position => position.y)).keys().sorted()
  nodes = xs.map(x => ys.map(y => node_at(Position { x, y }, names, layers)))
  Grid { names, xs, ys, nodes }
}

fn node_at(position: Position, names: [Text], layers: Map<(Position, Text), Layer>) -> Column {
  var node = List<Layer>()
  for name in names {
    layer = layers.get((position, name)) else fail mistake("{name} has no row at {position.text()}")
    node.push(layer)
  }

  if node[0].top != 0 {
    fail mistake("{names[0]} is the first layer, so its top_ms must be 0 at {position.text()}")
  }

  node
}

pub fn Grid.node_positions(self) -> List<Position> {
  @xs.flat_map(x => @ys.map(y => Position { x, y }))
}

pub fn Grid.covers(self, position: Position) -> Bool {
  spans(@xs, position.x) and spans(@ys, position.y)
}

// A grid with a single line says that the layers don't vary in that direction.
fn spans(lines: [Coordinate], at: Coordinate) -> Bool {
  lines.size == 1 or lines[0] <= at <= lines[lines.size - 1]
}

// Blends the four nodes around a position. Outside the grid, this gives the nearest edge.
pub fn Grid.column_at(self, position: Position) -> Column {
  across = locate(@xs, position.x)
  along = locate(@ys, position.y)
  (west, east) = (@nodes[across.before], @nodes[across.after])
  south = blend_columns(west[along.before], east[along.before], across.share)
  north = blend_columns(west[along.after], east[along.after], across.share)
  blend_columns(south, north, along.share)
}

pub data Share { part: Int, whole: Int } where 0 <= part < whole

// A place that's `share` of the way from one grid line to the next.
data Between { before: Int, after: Int, share: Share }

fn locate(lines: [Coordinate], at: Coordinate) -> Between {
  after = lines.partition_point(line => line <= at)
  if after == 0 or after == lines.size {
    edge = max(after - 1, 0)
    return Between { before: edge, after: edge, share: Share { part: 0, whole: 1 } }
  }

  before = after - 1
  share = Share { part: at - lines[before], whole: lines[after] - lines[before] }
  Between { before, after, share }
}

fn blend_columns(from: Column, to: Column, share: Share) -> Column {
  List.filled_by(from.size, i => Layer {
    top: blend(from[i].top, to[i].top, share),
    speed: blend(from[i].speed, to[i].speed, share),
  })
}

// Returns the whole number that's nearest to `share` of the way from one value to the other.
fn blend(from: Size, to: Size, share: Share) -> Int {
  claim min(from, to) <= result <= max(from, to)
  claim 2 * ((result - from) * share.whole - (to - from) * share.part).abs() <= share.whole
  claim never panics

  from + ((to - from).mul_div(share.part, share.whole, :half_up) else never)
}

// Rounding can't make two tops cross between nodes where they don't.
pub proof fn blending_keeps_order(upper: (Size, Size), lower: (Size, Size), share: Share) {
  require upper.0 <= lower.0, upper.1 <= lower.1
  claim blend(upper.0, upper.1, share) <= blend(lower.0, lower.1, share)
}
