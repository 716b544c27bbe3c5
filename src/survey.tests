// Whole surveys are generated as text, and compared with the slow model.
import ./input { Mistake }
import ./model { Field, Ground, Shot, Spot, layer_count, meter, mm, ms }
import ./resample { DepthAxis }
import ./traces

fn position_of(spot: Spot) -> Position { Position { x: spot.x * 1000, y: spot.y * 1000 } }

// Each sample is its own time, from 4 ms to 44 ms.
fn ramp(spot: Spot) -> Text { "t,{spot.x},{spot.y},4,8,4,12,20,28,36,44" }

const to_450_m = DepthAxis { first: 0, step: 7 * meter, limit: 450 * meter }

fn converted(survey: Survey, line: Str, axis: DepthAxis = to_450_m) -> Text {
  trace = traces.read(line)
  stretched = resample.stretch(trace.recording, survey.stack_at(trace.position), axis, none)
  traces.depth_line(trace, axis, stretched.samples)
}

fn without_wells(ground: Ground) -> Survey { Survey.new(grid.read(ground.text()), [], 0) }

test "the layers at a position are the model's" (ground: Ground, spots: List<Spot>) {
  survey = without_wells(ground)
  for spot in spots + ground.nodes() {
    (stack, beds) = (survey.stack_at(position_of(spot)), ground.beds(spot))
    expect stack.layers.size == layer_count
    for i, layer in stack.layers {
      expect layer.top == model.entry_time(beds, i) and layer.speed == beds[i].speed
      expect stack.top_depths[i] == model.top_depth(beds, i)
    }
  }
}

test "each sample comes from the time that the model gives" (ground: Ground, spot: Spot) {
  line = converted(without_wells(ground), ramp(spot))
  cells = line.trim_end().split(',').list()
  expect line.starts_with("t,{spot.x},{spot.y},0,7,") and cells.size == 5 + 65

  beds = ground.beds(spot)
  for i, cell in cells[5..] {
    depth = 7 * i * meter
    expect (cell != "") == (model.depth(beds, 4 * ms) <= depth <= model.depth(beds, 44 * ms))
    if cell == "" { continue }
    time = cell.to_float()?.mul_add(1e6, 0.5).to_int() else panic("a cell is empty or a number")
    expect (model.depth(beds, time) - depth).abs() <= mm
  }
}

test "each sample has the model's strength" (ground: Ground, shot: Shot) {
  // The depths are close enough to fall between most of the samples, whatever the speeds.
  beds = ground.beds(shot.spot)
  first = model.depth(beds, shot.start_ms * ms) / mm * mm
  span = model.depth(beds, (shot.start_ms + shot.strengths.size * shot.step_ms) * ms) - first
  step = (span / mm).ceil_div(30) * mm
  axis = DepthAxis { first, step, limit: first + 30 * step }

  cells = converted(without_wells(ground), shot.line("t"), axis).trim_end().split(',').list()
  expect cells.size == 5 + 31
  for i, cell in cells[5..] {
    expect model.is_cell_for(cell, shot.sample(beds, first + i * step), none)
  }
}

test "a crossing is reported exactly where there is one" (ground: Ground, spot: Spot) {
  layers = grid.read(ground.text())
  var tally = Tally.new("trace", layers)
  tally.inspect(position_of(spot), "t")
  expect tally.lines().any(line => line.contains("crosses")) == ground.is_crossed(spot)
  expect without_wells(ground).warnings.is_empty()
    == not ground.nodes().any(node => ground.is_crossed(node))
}

fn with_wells(field: Field) -> Survey {
  layers = grid.read(field.ground.text())
  Survey.new(layers, wells.read(field.wells_text(), layers.names), field.radius * 1000)
}

test "the speeds at and between wells are the model's" (field: Field, spots: [Spot; 4]) {
  survey = with_wells(field)
  for spot in spots + field.wells().map(well => well.spot) {
    for i, layer in survey.stack_at(position_of(spot)).layers {
      expect layer.top == model.entry_time(field.ground.beds(spot), i)
      expect F64(layer.speed).is_near(field.speed(spot, i), 0.501)
    }
  }
}

test "each top in a well is met, or else reported" (field: Field) {
  survey = with_wells(field)
  for well in field.wells() {
    stack = survey.stack_at(position_of(well.spot))
    for layer in 0..layer_count {
      depth = field.drilled_depth(well, layer) else continue
      is_reported = survey.warnings.any(line => line.contains("L{layer} in well {well.name()} "))
      expect is_reported == field.fits(well).1.has(layer)
      expect is_reported or (stack.top_depths[layer] - depth).abs() <= 3 * mm
    }
  }
}

test "with any wells, deeper samples are later echoes" (field: Field, spot: Spot) {
  cells = converted(with_wells(field), ramp(spot)).trim_end().split(',').list()
  times = cells[5..].filter_map(cell => cell.to_float())
  for i in 1..times.size { expect times[i - 1] < times[i] }
}

fn thickness(stack: Stack, layer: Int) -> Int {
  stack.top_depths[layer + 1] - stack.top_depths[layer]
}

// How much the wells change a layer's thickness at a spot, either way.
fn stretch(survey: Survey, spot: Spot, layer: Int) -> Int {
  position = position_of(spot)
  tied = thickness(survey.stack_at(position), layer)
  (tied - thickness(untied_stack(survey.grid, position), layer)).abs()
}

// This doesn't use the model's formula for the wells, which could share a mistake with the code's.
test "no layer is stretched by more meters than at a well" (field: Field, spot: Spot) {
  survey = with_wells(field)
  for layer in 0..layer_count - 1 {
    most = field.wells().map(well => stretch(survey, well.spot, layer)).max() else 0
    expect stretch(survey, spot, layer) <= most + mm / 10
  }
}

type InputFile = grid_file | wells_file | trace_line

test "damaged input is refused or converted, and never crashes" (
  damaged: InputFile,
  position: u8,
  replacement: Text,
) {
  var texts: List<Text> = [
    "x,y,layer,top_ms,speed\n0,0,a,0,1500\n0,0,b,9,3000\n9,0,a,0,1600\n9,0,b,0,2000\n",
    "well,x,y,layer,top_m\nW,1,0,b,7\nV,5,0,b,3\n",
    ramp(Spot { x: 1, y: 0 }),
  ]

  edit text = texts[Int(damaged)]
  at = Int(position) % text.size
  text = "{text[..at]}{replacement}{text[at + 1..]}"
  {
    layers = grid.read(texts[0])
    survey = Survey.new(layers, wells.read(texts[1], layers.names), 10_000)
    line = converted(survey, texts[2])
    expect line.count(",") == 4 + 65
  } catch Mistake(_) {}
}
