// The depths that --from, --step and --to may ask for. Only --to is ever rounded.
//
//           As text              As SEG-Y
// --step    whole millimeters    whole millimeters, up to 32.767 m
// --from    whole millimeters    whole meters, up to 32,767 m
// count     up to 10,000,000     up to 32,767
import ./input { mistake }
import ./options { Form, Options }
import ./resample { DepthAxis, max_depths }
import ./segy_output { max_field }
import ./units { depth_per_meter, depth_per_mm }

// Depths that begin and step at whole millimeters.
pub type WholeAxis = DepthAxis where it.first % depth_per_mm == 0 and it.step % depth_per_mm == 0

table step_rule(output: Form) -> Str {
  :text => "--step must be a whole number of millimeters"
  :segy => "with --out segy, --step must be a whole number of millimeters, up to 32.767 m"
}

table from_rule(output: Form) -> Str {
  :text => "--from must be a whole number of millimeters"
  :segy => "with --out segy, --from must be a whole number of meters, up to 32,767"
}

// Refuses what neither form accepts.
pub fn read(options: Options) -> WholeAxis {
  first = input.read_depth("--from", options.from)
  step = input.read_depth("--step", options.step)
  limit = input.read_depth("--to", options.to)
  if step == 0 { fail mistake("--step must be at least 0.001 m") }

  // A depth is read to the nearest millimeter, so only an option's text can show a finer part.
  if not input.is_whole_mm(options.step) { fail mistake(step_rule(options.output_form)) }
  if not input.is_whole_mm(options.from) { fail mistake(from_rule(options.output_form)) }
  if limit < first { fail mistake("--to is above --from") }

  count = (limit - first) / step + 1
  if count > max_depths {
    fail mistake(
      "--from, --to and --step ask for {count.with_commas()} depths, "
        + "and the limit is {max_depths.with_commas()}"
    )
  }

  DepthAxis { first, step, limit }
}

// Refuses what text accepts and SEG-Y doesn't.
pub fn check_for_segy(axis: WholeAxis) -> segy_output.Axis {
  claim succeeds == segy_output.can_describe(axis)

  if axis.step / depth_per_mm > max_field { fail mistake(step_rule(:segy)) }
  if axis.first % depth_per_meter != 0 or axis.first / depth_per_meter > max_field {
    fail mistake(from_rule(:segy))
  }

  if axis.count() > max_field {
    fail mistake(
      "--out segy holds up to 32,767 depths, not {axis.count().with_commas()}, "
        + "so use a larger --step or a smaller --to"
    )
  }

  axis
}
