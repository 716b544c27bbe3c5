// A slow, plain model of the tool, and the surveys that are generated to compare the two. It's
// written from README.md and NOTES.md, and has to stay free of the tool's own code.
//
// Positions are in meters, times in nanoseconds and speeds in mm/s. A depth is a time times a
// speed.

pub const ms = 1_000_000
pub const mm = 2_000_000_000
pub const meter = 1000 * mm
pub const layer_count = 4

// The lines are unevenly spaced. Each cell's area divides 1,000, so a blend at whole meters is a
// whole number, and the model knows exactly which tops touch and which cross.
const x_lines = [-4, 0, 20, 30]
const y_lines = [-5, 0, 25, 35]

pub type Offset = Int where -8 <= it <= 38
pub data Spot { x: Offset, y: Offset }

// With so few tops to choose from, they often touch or cross.
type TopChoice = Int where 0 <= it <= 4
type MetersPerSecond = Int where 10 <= it <= 20_000
data Rock { top: TopChoice, speed: MetersPerSecond }

// A grid of 1 to 16 nodes, which leaves out the last few lines in each direction.
type UnusedLines = Int where 0 <= it <= 3

pub data Ground {
  unused_xs: UnusedLines,
  unused_ys: UnusedLines,
  rocks: [[[Rock; layer_count]; 4]; 4],
}

fn Ground.xs(self) -> List<Int> { x_lines[..4 - @unused_xs] }
fn Ground.ys(self) -> List<Int> { y_lines[..4 - @unused_ys] }

pub fn Ground.nodes(self) -> List<Spot> { @xs().flat_map(x => @ys().map(y => Spot { x, y })) }

fn Ground.top_ms(self, i: Int, j: Int, layer: Int) -> Int {
  if layer == 0 { 0 } else { @rocks[i][j][layer].top * 10 }
}

// The rows are in a different order from the one that the tool keeps them in.
pub fn Ground.text(self) -> Text {
  var text = "x,y,layer,top_ms,speed\n"
  for layer in 0..layer_count {
    for j, y in reverse @ys() {
      for i, x in reverse @xs() {
        text.add("{x},{y},L{layer},{@top_ms(i, j, layer)},{@rocks[i][j][layer].speed}\n")
      }
    }
  }

  text
}

// How much one of several rising marks counts at a place: in full there, and less and less toward
// the marks on each side. Beyond the first or the last mark, only that one counts.
fn say_of(marks: [Int], index: Int, place: F64) -> F64 {
  mark = F64(marks[index])
  neighbor = marks.get(if place < mark { index - 1 } else { index + 1 }) else return 1.0
  max(1.0 - (place - mark) / (F64(neighbor) - mark), 0.0)
}

fn Ground.blended(self, spot: Spot, value: fn(Int, Int) -> Int) -> Int {
  (xs, ys) = (@xs(), @ys())
  var sum = 0.0
  for i in 0..xs.size {
    for j in 0..ys.size {
      sum += F64(value(i, j)) * say_of(xs, i, F64(spot.x)) * say_of(ys, j, F64(spot.y))
    }
  }

  nearest(sum)
}

pub fn nearest(value: F64) -> Int {
  value.round().to_int() else panic("the model's numbers are small")
}

pub data Bed { top: Int, speed: Int }

// The layers as the grid gives them, whose tops may cross.
pub fn Ground.beds(self, spot: Spot) -> List<Bed> {
  List.filled_by(layer_count, layer => Bed {
    top: @blended(spot, (i, j) => @top_ms(i, j, layer) * ms),
    speed: @blended(spot, (i, j) => @rocks[i][j][layer].speed * 1000),
  })
}

pub fn Ground.is_crossed(self, spot: Spot) -> Bool {
  not @beds(spot).map(bed => bed.top).is_sorted()
}

// The sound enters a layer only once it has entered those above.
pub fn entry_time(beds: [Bed], layer: Int) -> Int {
  beds[..layer + 1].map(bed => bed.top).max() else never
}

pub fn depth(beds: [Bed], time: Int) -> Int {
  var sum = 0
  for layer, bed in beds {
    leaves = if layer + 1 < beds.size { min(entry_time(beds, layer + 1), time) } else { time }
    sum += max(leaves - entry_time(beds, layer), 0) * bed.speed
  }

  sum
}

pub fn top_depth(beds: [Bed], layer: Int) -> Int { depth(beds, entry_time(beds, layer)) }

type StartMs = Int where 0 <= it <= 30
type StepMs = Int where 1 <= it <= 10
type Strengths = List<i8> where 1 <= it.size <= 12

// A trace in time, with any strengths.
pub data Shot { spot: Spot, start_ms: StartMs, step_ms: StepMs, strengths: Strengths }

pub fn Shot.line(self, id: Str) -> Text {
  samples = @strengths.map(strength => "{strength}").join(",")
  "{id},{@spot.x},{@spot.y},{@start_ms},{@step_ms},{samples}"
}

fn Shot.times(self) -> List<Int> {
  List.filled_by(@strengths.size, i => (@start_ms + i * @step_ms) * ms)
}

// The last nanosecond whose echo is no deeper than this, or none if the recording doesn't cover it.
fn Shot.echo_time(self, beds: [Bed], at_depth: Int) -> Int? {
  times = @times()
  var early = times[0], late = times[times.size - 1] + 1
  if not (depth(beds, early) <= at_depth <= depth(beds, late - 1)) { return none }

  while late - early > 1 {
    middle = (early + late) / 2
    if depth(beds, middle) <= at_depth { early = middle } else { late = middle }
  }

  early
}

// The strength at a depth, or none if the recording doesn't cover it.
pub fn Shot.sample(self, beds: [Bed], at_depth: Int) -> F64? {
  (times, time) = (@times(), try @echo_time(beds, at_depth))
  var sum = 0.0
  for i, strength in @strengths { sum += F64(strength) * say_of(times, i, F64(time)) }
  sum
}

// Whether any two neighboring depths that both get a value are at least two time steps apart.
pub fn Shot.is_coarse(self, beds: [Bed], depths: [Int]) -> Bool {
  times = depths.map(at_depth => @echo_time(beds, at_depth))
  for i in 1..times.size {
    (some(upper), some(lower)) = (times[i - 1], times[i]) else continue
    if lower - upper >= 2 * @step_ms * ms { return true }
  }

  false
}

// A cell is a 32-bit float, and those are 0.000008 apart at the greatest strengths. `marker` is the
// number that `--empty` gives, if any.
pub fn is_cell_for(cell: Str, sample: F64?, marker: i8?) -> Bool {
  is_empty = cell == (marker.map(number => "{number}") else "")
  expected = sample else return is_empty
  not is_empty and cell.to_float() is some(found) and found.is_near(expected, 0.00001)
}

// A well's tops, as percentages of the grid's depths, so that some fit and some don't.
type Percent = Int where 30 <= it <= 250
pub data Drilling { spot: Spot, percents: [Percent?; layer_count] }

pub fn Drilling.name(self) -> Text { "W{@spot.x}/{@spot.y}" }

type Radius = Int where 1 <= it <= 60
pub data Field { ground: Ground, drillings: List<Drilling>, radius: Radius }

// The wells in the file, of which no two share a position, and each has a top.
pub fn Field.wells(self) -> List<Drilling> {
  Map
    .of(@drillings, well => (well.spot, well))
    .values()
    .filter(well => well.percents.any(percent => percent is not none))
}

pub fn Field.drilled_depth(self, well: Drilling, layer: Int) -> Int? {
  percent = try well.percents[layer]
  to_mm(top_depth(@ground.beds(well.spot), layer) * percent / 100) * mm
}

fn to_mm(length: Int) -> Int { (length + mm / 2) / mm }

pub fn meters_text(length: Int) -> Text { "{F64(to_mm(length)) / 1e3}" }

pub fn Field.wells_text(self) -> Text {
  var text = "well,x,y,layer,top_m\n"
  for well in @wells() {
    for layer in reverse 0..layer_count {
      drilled = @drilled_depth(well, layer) else continue
      text.add("{well.name()},{well.spot.x},{well.spot.y},L{layer},{meters_text(drilled)}\n")
    }
  }

  text
}

// A top that's used, with its depth in the well and in the grid.
data Fit { layer: Int, drilled: Int, expected: Int }

// Returns the tops that are used, after the surface, and the layers whose tops are left out.
pub fn Field.fits(self, well: Drilling) -> (List<Fit>, List<Int>) {
  var fits: List<Fit> = [Fit { layer: 0, drilled: 0, expected: 0 }], left_out = List<Int>()
  for layer in 0..layer_count {
    drilled = @drilled_depth(well, layer) else continue
    expected = top_depth(@ground.beds(well.spot), layer)
    above = fits[fits.size - 1]
    (in_well, in_grid) = (drilled - above.drilled, expected - above.expected)
    if in_well == 0 and in_grid < mm { continue }
    if in_grid <= 2 * in_well <= 4 * in_grid {
      fits.push(Fit { layer, drilled, expected })
    } else {
      left_out.push(layer)
    }
  }

  (fits, left_out)
}

fn thickness(beds: [Bed], layer: Int) -> Int { top_depth(beds, layer + 1) - top_depth(beds, layer) }

// The share of its speed that a well wants to add to a layer at this spot, if it has an opinion.
fn Field.wanted_change(self, well: Drilling, spot: Spot, layer: Int) -> F64? {
  fits = @fits(well).0
  above = try fits.last_where(fit => fit.layer <= layer)
  below = try fits.first_where(fit => fit.layer > layer)
  at_well = thickness(@ground.beds(well.spot), layer)
  if at_well == 0 { return none }

  share = F64(below.drilled - above.drilled) / F64(below.expected - above.expected) - 1.0
  share * F64(at_well) / F64(max(at_well, thickness(@ground.beds(spot), layer)))
}

// A layer's speed once the wells have had their say, before it's rounded.
pub fn Field.speed(self, spot: Spot, layer: Int) -> F64 {
  speed = F64(@ground.beds(spot)[layer].speed)
  var changes = 0.0, votes = 1.0
  for well in @wells() {
    distance = F64(well.spot.x - spot.x).hypot(F64(well.spot.y - spot.y))
    if distance >= F64(@radius) { continue }
    change = @wanted_change(well, spot, layer) else continue
    if distance == 0.0 { return speed * (1.0 + change) }

    // Against the grid's one vote, these are the votes that would give a lone well its say.
    say = (1.0 - (distance / F64(@radius)).powi(2)).powi(2)
    changes += change * say / (1.0 - say)
    votes += say / (1.0 - say)
  }

  speed * (1.0 + changes / votes)
}

// Somewhere that a warning may name.
pub data Place { name: Text, spot: Spot }

fn counted(places: [Place], noun: Str) -> Text {
  if places.size == 1 { "1 {noun}" } else { "{places.size} {noun}s" }
}

fn ms_text(time: Int) -> Text { "{F64(time) / 1e6}" }

fn Ground.overlap(self, spot: Spot, upper: Int, lower: Int) -> Int {
  beds = @beds(spot)
  beds[upper].top - beds[lower].top
}

fn Ground.is_outside(self, spot: Spot) -> Bool {
  [(@xs(), spot.x), (@ys(), spot.y)].any(((lines, at)) => {
    lines.size > 1 and (lines.all(line => line < at) or lines.all(line => line > at))
  })
}

// The warnings about crossed tops and the grid's edge, in no special order.
pub fn Ground.warnings(self, places: [Place], noun: Str) -> List<Text> {
  var lines = List<Text>()
  for lower in 0..layer_count {
    for upper in 0..lower {
      crossed = places.filter(place => @overlap(place.spot, upper, lower) > 0)
      worst = crossed.sorted_by(place => -@overlap(place.spot, upper, lower)).first() else continue
      lines.push(
        "the top of L{lower} crosses above the top of L{upper} at {counted(crossed, noun)}, "
          + "by up to {ms_text(@overlap(worst.spot, upper, lower))} ms at {worst.name}"
      )
    }
  }

  outside = places.filter(place => @is_outside(place.spot))
  if outside.first() is some(first) {
    lines.push(
      "the grid's nearest edge was used for {counted(outside, noun)} outside it, "
        + "starting with {first.name}"
    )
  }

  lines
}

pub fn coarse_warnings(coarse: [Place]) -> List<Text> {
  coarse.first_items(1).map(first => {
    "echoes may have been lost between the output's depths in {counted(coarse, "trace")}, "
      + "starting with {first.name}, so use a smaller --step"
  })
}

pub fn cut_off_warnings(traces: [Place], has_last_line_feed: Bool) -> List<Text> {
  if has_last_line_feed { return [] }
  traces.last_items(1).map(last => {
    "the input may have been cut off, since its last trace, {last.name}, doesn't end with a "
      + "line break"
  })
}

// The warnings that don't depend on the traces, in no special order.
pub fn Field.warnings(self) -> List<Text> {
  nodes = @ground.nodes().map(spot => Place { name: "({spot.x}, {spot.y})", spot })
  drilled = @wells().map(well => Place { name: well.name(), spot: well.spot })
  var lines = @ground.warnings(nodes, "grid node") + @ground.warnings(drilled, "well")
  for well in @wells() {
    for layer in @fits(well).1 {
      in_well = meters_text(@drilled_depth(well, layer) else never)
      in_grid = meters_text(top_depth(@ground.beds(well.spot), layer))
      lines.push(
        "the top of L{layer} in well {well.name()} was left out: it's at {in_well} m where the "
          + "grid has {in_grid} m, and half to twice the speeds above it can't fit that"
      )
    }
  }

  lines
}

// A trace's rows in the table of tops. `beds` has the grid's tops, and the speeds after the wells.
pub fn Shot.rows(self, id: Str, beds: [Bed]) -> List<Text> {
  times = @times()
  List.filled_by(layer_count, layer => {
    top = entry_time(beds, layer)
    is_recorded = times.any(time => time <= top) and times.any(time => time >= top)
    latest = beds[..layer + 1].find_last_where(bed => bed.top == top) else never
    "{id},{@spot.x},{@spot.y},L{layer},{ms_text(top)},{meters_text(top_depth(beds, layer))},"
      + "{F64(beds[layer].speed) / 1e3},{if is_recorded { "yes" } else { "no" }},"
      + (if latest == layer { "" } else { "L{latest}" })
  })
}

// Whether these traces get the warning of no positions, if they're read as SEG-Y.
pub fn Field.doubts_positions(self, shots: [Shot]) -> Bool {
  shots.size >= 2
    and shots.all(shot => shot.spot == Spot { x: 0, y: 0 })
    and (@ground.nodes().size > 1 or @wells().size > 0)
}
