// The supplied grid of layers, and the layers that it gives between its nodes.
part proofs/grid

import csv
import ./input { mistake }
import ./stack { Layer, has_grid_speeds }
import ./units { Coordinate, GridSpeed, Position, Time }

// The layers at one position, as the grid gives them. Their tops may cross.
pub type Column = List<Layer> where it.size > 0 and it[0].top == 0

// The node at (xs[i], ys[j]) is nodes[i][j]. It has one layer for each name, from the surface down.
pub type Grid {
  pub readonly names: List<Text>,
  xs: List<Coordinate>,
  ys: List<Coordinate>,
  nodes: List<List<Column>>,
}
  claim are_lines(@xs) and are_lines(@ys)
  claim @nodes.size == @xs.size and every line in @nodes { line.size == @ys.size }
  claim every line in @nodes, node in line { node.size == @names.size and has_grid_speeds(node) }

spec fn are_lines(lines: [Coordinate]) -> Bool {
  lines.size > 0 and every i in 0..lines.size, j in i + 1..lines.size { lines[i] < lines[j] }
}

data Row { x: Text, y: Text, layer: Text, top_ms: Text, speed: Text }
Row is csv.Csv

// What the file says of one layer at one position.
data Given { top: Time, speed: GridSpeed }

pub fn read(text: Str) -> Grid {
  var names = Set<Text>(), layers = Map<(Position, Text), Given>()
  input.each_row<Row>(text, row => {
    invariant layers.is_empty() or names.size > 0

    position = input.read_position(row.x, row.y)
    if row.layer.is_empty() { fail mistake("the layer has no name") }
    if layers.has((position, row.layer)) {
      fail mistake("{row.layer} is given twice at {position.text()}")
    }

    names.add(row.layer)
    layers[(position, row.layer)] = Given {
      top: input.read_time("top_ms", row.top_ms),
      speed: input.read_speed(row.speed),
    }
  })

  if layers.is_empty() { fail mistake("the grid has no layers") }
  arrange(names.keys(), layers)
}

fn arrange(take names: List<Text>, layers: Map<(Position, Text), Given>) -> Grid {
  proved require layers.size > 0 and names.size > 0

  // No position is dropped, and each node has just what was given for it.
  claim if succeeds {
    result.names == old names
      and every key, _ in layers { result.xs.has(key.0.x) and result.ys.has(key.0.y) }
  }

  claim if succeeds {
    every i in 0..result.xs.size, j in 0..result.ys.size {
      is_as_given(
        result.nodes[i][j],
        Position { x: result.xs[i], y: result.ys[j] },
        result.names,
        layers,
      )
    }
  }

  positions = layers.keys().map(key => key.0)
  xs = lines_through(positions.map(position => position.x))
  ys = lines_through(positions.map(position => position.y))
  nodes = xs.map(x => ys.map(y => node_at(Position { x, y }, names, layers)))
  Grid { names, xs, ys, nodes }
}

fn lines_through(places: [Coordinate]) -> List<Coordinate> {
  proved require places.size > 0
  claim are_lines(result)
  claim every place in places { result.has(place) }

  Set.of(places).keys().sorted()
}

spec fn is_as_given(
  node: [Layer],
  position: Position,
  names: [Text],
  layers: Map<(Position, Text), Given>,
) -> Bool {
  node.size == names.size and every i in 0..names.size {
    layers.get((position, names[i])) is some(given)
      and given.top == node[i].top
      and given.speed == node[i].speed
  }
}

fn node_at(position: Position, names: [Text], layers: Map<(Position, Text), Given>) -> Column {
  proved require names.size > 0
  claim if succeeds {
    is_as_given(result, position, names, layers) and has_grid_speeds(result)
  }

  var node = List<Layer>()
  for name in names {
    given = layers.get((position, name)) else fail mistake("{name} has no row at {position.text()}")
    node.push(Layer { top: given.top, speed: given.speed })
  }

  if node[0].top != 0 {
    fail mistake("{names[0]} is the first layer, so its top_ms must be 0 at {position.text()}")
  }

  node
}

pub fn Grid.node_positions(self) -> List<Position> {
  claim result.size == @xs.size * @ys.size
  claim @has_nodes_in(result)

  @xs.flat_map(x => @ys.map(y => Position { x, y }))
}

pub spec fn Grid.has_nodes_in(self, positions: [Position]) -> Bool {
  every x in @xs, y in @ys { positions.has(Position { x, y }) }
}

// Whether, at this position, the top of `lower` is earlier than that of a layer above it.
pub spec fn Grid.crosses_at(self, position: Position, upper: Int, lower: Int) -> Bool {
  column = @column_at(position)
  0 <= upper < lower < column.size and column[lower].top < column[upper].top
}

pub fn Grid.covers(self, position: Position) -> Bool {
  claim result == (is_amid(@xs, position.x) and is_amid(@ys, position.y))

  spans(@xs, position.x) and spans(@ys, position.y)
}

spec fn is_amid(lines: [Coordinate], at: Int) -> Bool {
  lines.size == 1 or ((any line in lines { line <= at }) and any line in lines { line >= at })
}

// A grid with a single line says that the layers don't vary in that direction.
fn spans(lines: [Coordinate], at: Coordinate) -> Bool {
  proved require are_lines(lines)

  lines.size == 1 or lines[0] <= at <= lines[lines.size - 1]
}

// Blends the four nodes around a position. Outside the grid, this gives the nearest edge.
pub fn Grid.column_at(self, position: Position) -> Column {
  claim result.size == @names.size and has_grid_speeds(result)
  claim never panics
  claim terminates

  // Each top and speed is within one unit of the exact blend, and at a node it's the node's own.
  spec cell = @cell_around(position)
  claim every k in 0..result.size { cell.blends_to(result[k], k) }
  claim every i in 0..@xs.size, j in 0..@ys.size {
    if position.x == @xs[i] and position.y == @ys[j] { result == @nodes[i][j] }
  }

  across = locate(@xs, position.x)
  along = locate(@ys, position.y)
  (west, east) = (@nodes[across.before], @nodes[across.after])
  south = blend_columns(west[along.before], east[along.before], across.share)
  north = blend_columns(west[along.after], east[along.after], across.share)
  column = blend_columns(south, north, along.share)
  prove every k in 0..column.size { cell.blends_to(column[k], k) } by {
    (sw, se, nw, ne) = (cell.sw[k], cell.se[k], cell.nw[k], cell.ne[k])
    blending_twice(sw.top, se.top, nw.top, ne.top, cell.x, cell.y)
    blending_twice(sw.speed, se.speed, nw.speed, ne.speed, cell.x, cell.y)
  }

  column
}

// The nodes to the southwest, southeast, northwest and northeast of a position, and how far east
// and north it is between them.
spec data Cell {
  sw: List<Layer>,
  se: List<Layer>,
  nw: List<Layer>,
  ne: List<Layer>,
  x: Share,
  y: Share,
}

spec fn Grid.cell_around(self, position: Position) -> Cell {
  (across, along) = (locate(@xs, position.x), locate(@ys, position.y))
  Cell {
    sw: @nodes[across.before][along.before],
    se: @nodes[across.after][along.before],
    nw: @nodes[across.before][along.after],
    ne: @nodes[across.after][along.after],
    x: across.share,
    y: along.share,
  }
}

spec fn Cell.blends_to(self, layer: Layer, k: Int) -> Bool {
  0 <= k < min(min(@sw.size, @se.size), min(@nw.size, @ne.size))
    and is_blend(layer.top, @sw[k].top, @se[k].top, @nw[k].top, @ne[k].top, @x, @y)
    and is_blend(layer.speed, @sw[k].speed, @se[k].speed, @nw[k].speed, @ne[k].speed, @x, @y)
}

// Each corner of a cell counts for the area between the position and the opposite corner.
spec fn is_blend(value: Int, sw: Int, se: Int, nw: Int, ne: Int, x: Share, y: Share) -> Bool {
  opaque
  (to_west, to_east, to_south, to_north) = (x.part, x.whole - x.part, y.part, y.whole - y.part)
  weighted = (sw * to_east + se * to_west) * to_north + (nw * to_east + ne * to_west) * to_south
  area = x.whole * y.whole
  (value * area - weighted).abs() <= area
}

pub data Share { part: Int, whole: Int } where 0 <= part < whole

// A place that's `share` of the way from one grid line to the next.
data Between { before: Int, after: Int, share: Share }

fn locate(lines: [Coordinate], at: Coordinate) -> Between {
  proved require are_lines(lines)
  claim 0 <= result.before <= result.after < lines.size
  claim if lines[0] <= at < lines[lines.size - 1] {
    result.after == result.before + 1
      and lines[result.before] + result.share.part == at
      and lines[result.before] + result.share.whole == lines[result.after]
  } else {
    result.before == result.after
      and result.share.part == 0
      and result.before == if at < lines[0] { 0 } else { lines.size - 1 }
  }

  after = lines.partition_point(line => line <= at)
  if after == 0 or after == lines.size {
    edge = max(after - 1, 0)
    return Between { before: edge, after: edge, share: Share { part: 0, whole: 1 } }
  }

  before = after - 1
  share = Share { part: at - lines[before], whole: lines[after] - lines[before] }
  Between { before, after, share }
}

fn blend_columns(from: Column, to: Column, share: Share) -> Column {
  proved require from.size == to.size
  claim result.size == from.size
  claim every i in 0..from.size {
    result[i].top == blend(from[i].top, to[i].top, share)
      and result[i].speed == blend(from[i].speed, to[i].speed, share)
  }

  claim if share.part == 0 { result == from }

  List.filled_by(from.size, i => Layer {
    top: blend(from[i].top, to[i].top, share),
    speed: blend(from[i].speed, to[i].speed, share),
  })
}

// Returns the whole number that's nearest to `share` of the way from one value to the other.
fn blend(from: Size, to: Size, share: Share) -> Int {
  claim min(from, to) <= result <= max(from, to)
  claim 2 * ((result - from) * share.whole - (to - from) * share.part).abs() <= share.whole
  claim never panics

  from + ((to - from).mul_div(share.part, share.whole, :half_up) else never)
}
