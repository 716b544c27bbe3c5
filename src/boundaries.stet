// The table of layer tops under each trace, in time and in depth.
import csv
import ./crossing
import ./grid { Grid }
import ./stack { Stack }
import ./traces { Trace }
import ./units { depth_text, thousandths_text, time_text }

pub const heading = "trace,x,y,layer,top_ms,top_m,speed,recorded,crosses"

// `stack` is the one that the trace was stretched through.
pub fn rows(trace: Trace, layers: Grid, stack: Stack) -> Text {
  proved require stack.layers.size == layers.names.size

  crossings = crossing.find(layers.column_at(trace.position))
  var writer = csv.Writer.for_programs(',', line_ending: :lf)
  for i, layer in stack.layers {
    is_recorded = trace.recording.start <= layer.top <= trace.recording.end()
    writer.write_row([
      trace.id,
      thousandths_text(trace.position.x),
      thousandths_text(trace.position.y),
      layers.names[i],
      time_text(layer.top),
      depth_text(stack.top_depths[i]),
      thousandths_text(layer.speed),
      if is_recorded { "yes" } else { "no" },
      if crossings[i] is some(above) { layers.names[above] } else { "" },
    ])
  }

  writer.take_text()
}
