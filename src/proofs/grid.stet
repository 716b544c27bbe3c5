// The lemmas about blending.
part of grid

// Each of the two roundings is off by at most half a unit.
proof fn blending_twice(sw: Size, se: Size, nw: Size, ne: Size, x: Share, y: Share) {
  claim is_blend(blend(blend(sw, se, x), blend(nw, ne, x), y), sw, se, nw, ne, x, y)

  (south, north) = (blend(sw, se, x), blend(nw, ne, x))
  value = blend(south, north, y)
  south_error = (south - sw) * x.whole - (se - sw) * x.part
  north_error = (north - nw) * x.whole - (ne - nw) * x.part
  last_error = (value - south) * y.whole - (north - south) * y.part
  rest = y.whole - y.part
  prove -x.whole * rest <= 2 * south_error * rest <= x.whole * rest
  prove -x.whole * y.part <= 2 * north_error * y.part <= x.whole * y.part
  prove -x.whole * y.whole <= 2 * last_error * x.whole <= x.whole * y.whole
}

// Rounding can't make two tops cross between nodes where they don't.
pub proof fn blending_keeps_order(upper: (Size, Size), lower: (Size, Size), share: Share) {
  require upper.0 <= lower.0, upper.1 <= lower.1
  claim blend(upper.0, upper.1, share) <= blend(lower.0, lower.1, share)
}

proof fn order_at_nodes_holds_between(layers: Grid, upper: Size, lower: Size, position: Position) {
  require upper < layers.names.size, lower < layers.names.size
  require every line in layers.nodes, node in line { node[upper].top <= node[lower].top }
  claim layers.column_at(position)[upper].top <= layers.column_at(position)[lower].top

  Cell { sw, se, nw, ne, x, y } = layers.cell_around(position)
  blending_keeps_order((sw[upper].top, se[upper].top), (sw[lower].top, se[lower].top), x)
  blending_keeps_order((nw[upper].top, ne[upper].top), (nw[lower].top, ne[lower].top), x)
  (south, north) = (blend_columns(sw, se, x), blend_columns(nw, ne, x))
  blending_keeps_order(
    (south[upper].top, north[upper].top),
    (south[lower].top, north[lower].top),
    y,
  )
}

// Two tops can only cross between nodes if they cross at one.
pub proof fn tops_only_cross_if_they_do_at_a_node(
  layers: Grid,
  nodes: [Position],
  upper: Int,
  lower: Int,
  position: Position,
) {
  require layers.has_nodes_in(nodes), layers.crosses_at(position, upper, lower)
  claim any node in nodes { layers.crosses_at(node, upper, lower) }

  if every node in nodes { not layers.crosses_at(node, upper, lower) } {
    order_at_nodes_holds_between(layers, upper, lower, position)
  }
}
