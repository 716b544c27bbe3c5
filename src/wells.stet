// The wells file, which gives the depths at which drillers found the layers' tops.
import csv
import ./input { mistake }
import ./units { Depth, Position }

// `tops` has an item for each of the grid's layers, which is none if the well doesn't give it.
pub data Well { name: Text, position: Position, tops: List<Depth?> }

data Row { well: Text, x: Text, y: Text, layer: Text, top_m: Text }
Row is csv.Csv

pub spec fn are_apart(all: [Well]) -> Bool {
  every j in 0..all.size, i in 0..j { all[i].position != all[j].position }
}

pub fn read(text: Str, layer_names: [Text]) -> List<Well> {
  claim if succeeds {
    every well in result { well.tops.size == layer_names.size }
  }

  var wells = Map<Text, Well>(), names = Map<Position, Text>()
  input.each_row<Row>(text, row => {
    invariant every _, well in wells { well.tops.size == layer_names.size }
    invariant every name, well in wells { names.get(well.position) == name }

    position = input.read_position(row.x, row.y)
    layer = layer_names.find(row.layer) else fail mistake("the grid has no layer \"{row.layer}\"")
    if row.well.is_empty() { fail mistake("the well has no name") }

    first_here = names.get_or_insert(position, row.well)
    if first_here != row.well {
      fail mistake("{row.well} is at the same position as {first_here}")
    }

    edit well = wells.get_or_insert_by(row.well, () => Well {
      name: row.well,
      position,
      tops: List.filled(layer_names.size, none),
    })

    if well.position != position {
      fail mistake("{well.name} is already at {well.position.text()}")
    }

    if well.tops[layer] is not none { fail mistake("{well.name} gives {row.layer} twice") }
    well.tops[layer] = input.read_depth("top_m", row.top_m)
  })

  wells.values()
}
