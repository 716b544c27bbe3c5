// Counts what's doubtful about the traces: what any place can have, and what only a trace can.
import ./survey { Survey }
import ./traces { Trace }
import ./units { Position }
import ./warnings { Places, Tally, count_place, has_one_more, one_if }

pub type TraceTally {
  survey: read Survey,
  is_from_segy: Bool,
  places: Tally,
  count: Int = 0,
  are_all_at_zero: Bool = true,
  coarse: Places? = none,  // the traces that the output's step is too coarse for
  cut_off: Text? = none,   // the trace whose line had no line feed
}

pub fn TraceTally.new(survey: Survey, is_from_segy: Bool) -> TraceTally {
  TraceTally { survey, is_from_segy, places: Tally.new("trace", survey.grid) }
}

pub fn TraceTally.inspect(edit self, trace: Trace) {
  @places.inspect(trace.position, trace.id)
  @count += 1
  if trace.position != Position { x: 0, y: 0 } { @are_all_at_zero = false }
}

pub fn TraceTally.note_coarse(edit self, trace: Str) {
  claim has_one_more(@coarse, old @coarse, trace)

  count_place(edit @coarse, trace)
}

pub fn TraceTally.note_cut_off(edit self, trace: Str) { @cut_off = trace }

// The bytes that a SEG-Y header doesn't use are 0, so reading the wrong ones tends to give (0, 0).
// But a lone trace may well be there, and no harm is done if the ground is the same everywhere.
fn TraceTally.doubts_positions(self) -> Bool {
  @is_from_segy and @are_all_at_zero and @count >= 2 and @survey.can_vary()
}

pub fn TraceTally.lines(self) -> List<Text> {
  claim result.size
    == @places.line_count()
      + one_if(@coarse is not none)
      + one_if(@cut_off is not none)
      + one_if(@is_from_segy and @are_all_at_zero and @count >= 2 and @survey.can_vary())
  claim @places.is_told_in(result)

  var lines = @places.lines()
  if @coarse is some(coarse) {
    lines.push(
      "echoes may have been lost between the output's depths in {@places.counted(coarse.count)}, "
        + "starting with {coarse.first_place}, so use a smaller --step"
    )
  }

  if @cut_off is some(trace) {
    lines.push(
      "the input may have been cut off, since its last trace, {trace}, doesn't end with a line break"
    )
  }

  if @doubts_positions() {
    lines.push(
      "all {@places.counted(@count)} are at (0, 0), so x and y may be at other bytes of their "
        + "headers, which --xy-bytes can name"
    )
  }

  lines
}
