// The number that `--empty` chooses to stand for an empty depth in the output.
import ./input { mistake }

pub type Marker = F32 where it.is_finite()

pub fn read_marker(text: Str) -> Marker {
  number = text.trim().to_f32()
    else fail mistake("--empty must be a number that fits a 32-bit float, not \"{text}\"")

  // SEG-Y would keep the sign of a -0.
  if number == 0.0 { 0.0 } else { number }
}

// Gives the marker to each empty sample, and to no other.
pub fn mark(edit samples: [F32?], marker: Marker) {
  stand_in = beside(marker)
  for edit sample in samples {
    if sample is none { sample = marker } else if sample == marker { sample = stand_in }
  }
}

// What's written for a recorded value that equals the marker. A step toward 0 can't overflow. The
// floats next to 0 are subnormal, and some readers would take those for 0.
fn beside(marker: Marker) -> F32 {
  if marker == 0.0 { F32.smallest_normal() } else { marker.nextafter(0.0) }
}
