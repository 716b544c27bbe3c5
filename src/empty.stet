// The number that `--empty` chooses to stand for an empty depth in the output.
import ./input { mistake }

pub type Marker = F32 where it.is_finite()

pub fn read_marker(text: Str) -> Marker {
  number = text.trim().to_f32()
    else fail mistake("--empty must be a number that fits a 32-bit float, not \"{text}\"")

  // SEG-Y would keep the sign of a -0.
  if number == 0.0 { 0.0 } else { number }
}

// Gives each empty sample the marker.
pub fn mark(edit samples: [F32?], marker: Marker) {
  for edit sample in samples {
    if sample is none { sample = marker }
  }
}
