// The grid and the wells together, which give the stack of layers at any position.
import ./crossing
import ./grid { Grid }
import ./stack { Stack, has_grid_speeds }
import ./ties { Tie, Ties, is_beyond, is_half_to_twice, most_proved_wells }
import ./units { Distance, Position, depth_text }
import ./warnings { Tally }
import ./wells { Well }

// `warnings` are those about the grid and the wells, which are known before any trace is read.
pub type Survey { pub readonly grid: Grid, ties: Ties, pub readonly warnings: List<Text> }
  claim every tie in @ties.all { tie.layer_count() == @grid.names.size }

pub fn Survey.new(take layers: Grid, drilled: [Well], radius: Distance) -> Survey {
  proved require every well in drilled { well.tops.size == layers.names.size }
  claim identical(result.grid, old layers) and result.ties.radius == radius
  claim result.ties.all.map(tie => tie.position) == drilled.map(well => well.position)

  var lines = warnings.about_grid(layers), tally = Tally.new("well"), all = List<Tie>()
  for well in drilled {
    tally.inspect(layers, well.position, well.name)
    stack = untied_stack(layers, well.position)
    tie = Tie.new(well, stack)
    for layer in tie.misfits {
      lines.push(misfit_warning(well, layers.names[layer], layer, stack))
    }

    all.push(tie)
  }

  lines.append(tally.lines(layers))
  Survey { grid: layers, ties: Ties { all, radius }, warnings: lines }
}

pub fn Survey.stack_at(self, position: Position) -> Stack {
  spec column = @grid.column_at(position)
  claim result.layers.size == @grid.names.size

  // Each top is at the grid's time, unless one above it is later.
  claim every i in 1..column.size {
    result.layers[i].top == max(column[i].top, result.layers[i - 1].top)
  }

  // Each speed is the grid's, which wells in reach may change by up to a factor of two.
  claim if every tie in @ties.all { is_beyond(tie.position, position, @ties.radius) } {
    every i in 0..column.size { result.layers[i].speed == column[i].speed }
  }

  claim if @ties.all.size <= most_proved_wells { is_half_to_twice(result.layers, column) }

  @ties.adjust(untied_stack(@grid, position), position)
}

fn untied_stack(layers: Grid, position: Position) -> Stack {
  claim result.layers.size == layers.names.size and has_grid_speeds(result.layers)
  claim result.layers == crossing.settle(layers.column_at(position))

  Stack.new(crossing.settle(layers.column_at(position)))
}

fn misfit_warning(well: Well, name: Str, layer: Int, stack: Stack) -> Text {
  depth = well.tops[layer] else panic("only a top that the well gives can be a misfit")
  "the top of {name} in well {well.name} was left out: it's at {depth_text(depth)} m where the "
    + "grid has {depth_text(stack.top_depths[layer])} m, and half to twice the speeds above it "
    + "can't fit that"
}
