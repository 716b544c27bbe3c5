// Whole surveys are generated as text, and compared with a slow model in floats.
import ./input { Mistake }
import ./resample { DepthAxis }
import ./traces
import ./units { depth_per_mm }

const meter = 1000 * depth_per_mm

// With so few tops to choose from, they often touch or cross.
type TopChoice = Int where 0 <= it <= 4
type MetersPerSecond = Int where 10 <= it <= 20_000
type Offset = Int where -20 <= it <= 120

data Rock { top: TopChoice, speed: MetersPerSecond }

// Four layers, at each corner of a square whose sides are 100 m.
data Square { corners: [[Rock; 4]; 4] }

const corner_positions = [(0, 0), (100, 0), (0, 100), (100, 100)]

fn Square.top_ms(self, corner: Int, layer: Int) -> Int {
  if layer == 0 { 0 } else { @corners[corner][layer].top * 10 }
}

fn Square.text(self) -> Text {
  var text = "x,y,layer,top_ms,speed\n"
  for corner, (x, y) in corner_positions {
    for layer, rock in @corners[corner] {
      text.add("{x},{y},L{layer},{@top_ms(corner, layer)},{rock.speed}\n")
    }
  }

  text
}

// The model's blend: each corner counts for more the nearer it is.
fn blended(x: Int, y: Int, value: fn(Int) -> Int) -> F64 {
  var sum = 0
  for corner, (corner_x, corner_y) in corner_positions {
    sum += value(corner) * (100 - (x.clamp(0, 100) - corner_x).abs())
      * (100 - (y.clamp(0, 100) - corner_y).abs())
  }

  F64(sum) / 10_000.0
}

// The model's depth in meters. The sound enters a layer only once it has entered those above.
fn Square.depth(self, x: Int, y: Int, time_ms: F64) -> F64 {
  var depth = 0.0, now = 0.0
  for layer in 0..4 {
    next_top = if layer == 3 {
      time_ms
    } else {
      blended(x, y, corner => @top_ms(corner, layer + 1))
    }

    until = min(next_top, time_ms)
    if until <= now { continue }
    depth += (until - now) / 1000.0 * blended(x, y, corner => @corners[corner][layer].speed) / 2.0
    now = until
  }

  depth
}

fn Square.is_crossed(self, x: Int, y: Int) -> Bool {
  [1, 2, 3].any(layer => {
    blended(x, y, corner => @top_ms(corner, layer) - @top_ms(corner, layer - 1)) < 0.0
  })
}

// Each sample is its own time, from 4 ms to 44 ms.
fn ramp(x: Int, y: Int) -> Text { "t,{x},{y},4,8,4,12,20,28,36,44" }

fn converted(model: Survey, line: Str) -> Text {
  trace = traces.read(line)
  axis = DepthAxis { first: 0, step: 7 * meter, limit: 450 * meter }
  samples = resample.resample(trace.recording, model.stack_at(trace.position), axis)
  traces.depth_line(trace, axis, samples)
}

test "each sample comes from the time that the model gives" (square: Square, x: Offset, y: Offset) {
  line = converted(Survey.new(grid.read(square.text()), [], 0), ramp(x, y))
  cells = line.trim_end().split(',').list()
  expect line.starts_with("t,{x},{y},0,7,") and cells.size == 5 + 65

  (shallowest, deepest) = (square.depth(x, y, 4.0), square.depth(x, y, 44.0))
  for i, cell in cells[5..] {
    depth = F64(7 * i)
    if cell.to_float() is some(time) {
      expect square.depth(x, y, time).is_near(depth, 0.001)
    } else {
      expect cell == "" and (depth < shallowest + 0.001 or depth > deepest - 0.001)
    }
  }
}

test "a crossing is reported exactly where there is one" (square: Square, x: Offset, y: Offset) {
  layers = grid.read(square.text())
  var tally = Tally.new("trace")
  tally.inspect(layers, Position { x: x * 1000, y: y * 1000 }, "t")
  expect tally.lines(layers).any(line => line.contains("crosses")) == square.is_crossed(x, y)
  expect Survey.new(layers, [], 0).warnings.is_empty()
    == not corner_positions.any(((at_x, at_y)) => square.is_crossed(at_x, at_y))
}

// A well's tops, as percentages of the grid's depths, so that some fit and some don't.
type Percent = Int where 30 <= it <= 250
data Drilling { x: Offset, y: Offset, tops: [Percent?; 4] }

fn with_wells(square: Square, drillings: [Drilling]) -> (Survey, List<Well>) {
  var text = "well,x,y,layer,top_m\n"
  layers = grid.read(square.text())
  for Drilling { x, y, tops } in Map.of(drillings, well => ((well.x, well.y), well)).values() {
    stack = untied_stack(layers, Position { x: x * 1000, y: y * 1000 })
    for layer, top in tops {
      percent = top else continue
      text.add("W{x}/{y},{x},{y},L{layer},{depth_text(stack.top_depths[layer] * percent / 100)}\n")
    }
  }

  drilled = wells.read(text, layers.names)
  (Survey.new(layers, drilled, 80_000), drilled)
}

test "each top in a well is met, or else reported" (square: Square, drillings: List<Drilling>) {
  (model, drilled) = with_wells(square, drillings)
  for well in drilled {
    stack = model.stack_at(well.position)
    for layer, top in well.tops {
      depth = top else continue
      is_reported = model.warnings.any(line => line.contains("L{layer} in well {well.name} "))
      expect is_reported or (stack.top_depths[layer] - depth).abs() <= 3 * depth_per_mm
    }
  }
}

test "with any wells, deeper samples are later echoes" (
  square: Square,
  drillings: List<Drilling>,
  x: Offset,
  y: Offset,
) {
  cells = converted(with_wells(square, drillings).0, ramp(x, y)).trim_end().split(',').list()
  times = cells[5..].filter_map(cell => cell.to_float())
  for i in 1..times.size { expect times[i - 1] < times[i] }
}

type InputFile = grid_file | wells_file | trace_line

test "damaged input is refused or converted, and never crashes" (
  damaged: InputFile,
  position: u8,
  replacement: Text,
) {
  var texts: List<Text> = [
    "x,y,layer,top_ms,speed\n0,0,a,0,1500\n0,0,b,9,3000\n9,0,a,0,1600\n9,0,b,0,2000\n",
    "well,x,y,layer,top_m\nW,1,0,b,7\nV,5,0,b,3\n",
    ramp(1, 0),
  ]

  edit text = texts[Int(damaged)]
  at = Int(position) % text.size
  text = "{text[..at]}{replacement}{text[at + 1..]}"
  {
    layers = grid.read(texts[0])
    model = Survey.new(layers, wells.read(texts[1], layers.names), 10_000)
    line = converted(model, texts[2])
    expect line.count(",") == 4 + 65
  } catch Mistake(_) {}
}
