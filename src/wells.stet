// The wells file, which gives the depths at which drillers found the layers' tops.
import csv
import ./input { mistake }
import ./units { Depth, Position }

// `tops` has an item for each of the grid's layers, which is none if the well doesn't give it.
pub data Well { name: Text, position: Position, tops: List<Depth?> }

data Row { well: Text, x: Text, y: Text, layer: Text, top_m: Text }
Row is csv.Csv

pub spec fn are_apart(all: [Well]) -> Bool {
  every j in 0..all.size, i in 0..j { all[i].position != all[j].position }
}

pub fn read(text: Str, layer_names: [Text]) -> List<Well> {
  claim if succeeds {
    every well in result { well.tops.size == layer_names.size }
  }

  var wells = Map<Text, Well>(), names = Map<Position, Text>()
  input.each_row<Row>(text, row => {
    invariant every _, well in wells { well.tops.size == layer_names.size }
    invariant every name, well in wells { names.get(well.position) == name }

    position = input.read_position(row.x, row.y)
    layer = layer_names.find(row.layer) else fail mistake("the grid has no layer \"{row.layer}\"")
    if row.well.is_empty() { fail mistake("the well has no name") }

    first_here = names.get_or_insert(position, row.well)
    if first_here != row.well {
      fail mistake("{row.well} is at the same position as {first_here}")
    }

    edit well = wells.get_or_insert_by(row.well, () => Well {
      name: row.well,
      position,
      tops: List.filled(layer_names.size, none),
    })

    if well.position != position {
      fail mistake("{well.name} is already at {well.position.text()}")
    }

    if well.tops[layer] is not none { fail mistake("{well.name} gives {row.layer} twice") }
    well.tops[layer] = input.read_depth("top_m", row.top_m)
  })

  wells.values()
}

const header = "well,x,y,layer,top_m\n"

test "rows are gathered by well, in any order" {
  meter = 1000 * units.depth_per_mm
  expect read(header + "A,1,2,shale,90\nB,0,0,sand,7\nA,1,2,sand,8", ["sea", "sand", "shale"]) == [
    Well {
      name: "A",
      position: Position { x: 1000, y: 2000 },
      tops: [none, 8 * meter, 90 * meter],
    },
    Well { name: "B", position: Position { x: 0, y: 0 }, tops: [none, 7 * meter, none] },
  ]
}

test "each mistake is named" {
  (row, message) = each(
    ("B,5,5,salt,9", `the grid has no layer "salt"`),
    (",5,5,sand,9", "the well has no name"),
    ("B,0,0,sand,9", "B is at the same position as A"),
    ("A,5,5,sea,0", "A is already at (0, 0)"),
    ("A,0,0,sand,9", "A gives sand twice"),
    ("B,5,5,sand,-9", `top_m must be from 0 to 4,000,000 m, not "-9"`),
  )

  outcome = read("{header}A,0,0,sand,8\n{row}", ["sea", "sand"])[0].name catch e { e.message }
  expect outcome == "line 3: {message}"
}
