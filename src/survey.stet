// The grid and the wells together, which give the stack of layers at any position.
import ./crossing
import ./grid { Grid }
import ./stack { Stack, has_grid_speeds }
import ./ties { Tie, Ties, is_beyond, is_half_to_twice, is_met, meets_tops, most_proved_wells }
import ./units { Distance, Position, depth_text }
import ./warnings { Tally }
import ./wells { Well }

// `warnings` are those about the grid and the wells, which are known before any trace is read.
pub type Survey { pub readonly grid: Grid, ties: Ties, pub readonly warnings: List<Text> }
  claim every tie in @ties.all { tie.layer_count() == @grid.names.size }
  claim ties.are_apart(@ties.all)
  claim warnings.tells_of_every_crossing(@warnings, @grid)

pub fn Survey.new(take layers: Grid, drilled: [Well], radius: Distance) -> Survey {
  proved require every well in drilled { well.tops.size == layers.names.size }
  proved require wells.are_apart(drilled)
  proved require radius > 0 or drilled.is_empty()
  claim identical(result.grid, old layers) and result.ties.radius == radius
  claim result.ties.all.map(tie => tie.position) == drilled.map(well => well.position)

  // At a well, each top comes out at the well's depth, or else there's a warning that it doesn't.
  claim if drilled.size <= most_proved_wells {
    every well in drilled {
      if result.stack_at(well.position) returns tied {
        every layer, top in well.tops {
          if top is some(depth) {
            is_met(tied, layer, depth) or is_warned_of(result.warnings, result.grid, well, layer)
          }
        }
      }
    }
  }

  var lines = warnings.about_grid(layers), tally = Tally.new("well", layers), all = List<Tie>()
  spec about_nodes = lines
  for done, well in drilled {
    invariant all.size == done and about_nodes.is_prefix_of(lines)
    invariant every i in 0..done { is_tie_for(all[i], drilled[i], layers) }
    invariant every i in 0..done, layer in all[i].misfits {
      is_warned_of(lines, layers, drilled[i], layer)
    }

    tally.inspect(well.position, well.name)
    stack = untied_stack(layers, well.position)
    tie = Tie.new(well, stack)
    for told, layer in tie.misfits {
      invariant about_nodes.is_prefix_of(lines)
      invariant every i in 0..done, earlier in all[i].misfits {
        is_warned_of(lines, layers, drilled[i], earlier)
      }

      invariant every k in 0..told { is_warned_of(lines, layers, well, tie.misfits[k]) }

      lines.push(misfit_warning(well, layers.names[layer], layer, stack))
    }

    all.push(tie)
  }

  lines.append(tally.lines())
  prove every i in 0..drilled.size, layer in all[i].misfits {
    is_warned_of(lines, layers, drilled[i], layer)
  }

  survey = Survey { grid: layers, ties: Ties { all, radius }, warnings: lines }
  prove if drilled.size <= most_proved_wells {
    every i in 0..drilled.size { survey.meets(drilled[i], survey.ties.all[i].misfits) }
  } by {
    prove every i in 0..drilled.size { survey.meets(drilled[i], survey.ties.all[i].misfits) } by {
      a_tied_well_is_met(survey, i, drilled[i])
    }
  }

  survey
}

spec fn is_tie_for(tie: Tie, well: Well, layers: Grid) -> Bool {
  tie.position == well.position
    and if untied_stack(layers, well.position) returns stack { tie.fits(well, stack) }
}

spec fn Survey.meets(self, well: Well, misfits: [Int]) -> Bool {
  if @stack_at(well.position) returns tied { meets_tops(tied, well.tops, misfits, well.tops.size) }
}

proof fn a_tied_well_is_met(survey: Survey, index: Int, well: Well) {
  require 0 < survey.ties.radius, 0 <= index < survey.ties.all.size <= most_proved_wells
  require is_tie_for(survey.ties.all[index], well, survey.grid)
  claim survey.meets(well, survey.ties.all[index].misfits)
}

spec fn is_warned_of(lines: [Text], layers: Grid, well: Well, layer: Int) -> Bool {
  0 <= layer < layers.names.size and any line in lines {
    line.starts_with("the top of {layers.names[layer]} in well {well.name} was left out")
  }
}

// Whether a trace's layers can depend on where it is.
pub fn Survey.can_vary(self) -> Bool { @grid.node_positions().size > 1 or @ties.all.size > 0 }

pub fn Survey.stack_at(self, position: Position) -> Stack {
  spec column = @grid.column_at(position)
  claim result.layers.size == @grid.names.size

  // Each top is at the grid's time, unless one above it is later.
  claim every i in 1..column.size {
    result.layers[i].top == max(column[i].top, result.layers[i - 1].top)
  }

  // Each speed is the grid's, which wells in reach may change by up to a factor of two.
  claim if every tie in @ties.all { is_beyond(tie.position, position, @ties.radius) } {
    every i in 0..column.size { result.layers[i].speed == column[i].speed }
  }

  claim if @ties.all.size <= most_proved_wells { is_half_to_twice(result.layers, column) }

  @ties.adjust(untied_stack(@grid, position), position)
}

fn untied_stack(layers: Grid, position: Position) -> Stack {
  claim result.layers.size == layers.names.size and has_grid_speeds(result.layers)
  claim result.layers == crossing.settle(layers.column_at(position))

  Stack.new(crossing.settle(layers.column_at(position)))
}

fn misfit_warning(well: Well, name: Str, layer: Int, stack: Stack) -> Text {
  proved require 0 <= layer < well.tops.size and well.tops.size == stack.layers.size
  proved require well.tops[layer] is not none
  claim result.starts_with("the top of {name} in well {well.name} was left out")

  depth = well.tops[layer] else never
  "the top of {name} in well {well.name} was left out: it's at {depth_text(depth)} m where the "
    + "grid has {depth_text(stack.top_depths[layer])} m, and half to twice the speeds above it "
    + "can't fit that"
}
