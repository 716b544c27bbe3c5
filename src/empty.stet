// The number that `--empty` chooses to stand for an empty depth in the output.
import ./input { mistake }

pub type Marker = F32 where it.is_finite()

pub fn read_marker(text: Str) -> Marker {
  if text.trim().to_f32() is some(number) and Marker.of(number) is some(marker) {
    // SEG-Y would keep the sign of a -0.
    return if marker == 0.0 { 0.0 } else { marker }
  }

  fail mistake("--empty must be a number that fits a 32-bit float, not \"{text}\"")
}

// Gives the marker to each empty sample, and to no other.
pub fn mark(edit samples: [F32?], marker: Marker) {
  claim every i in 0..samples.size {
    samples[i] is some(value) and match (old samples)[i] {
      none => value.bits() == marker.bits()
      some(recorded) => value != marker and (recorded == marker or value.bits() == recorded.bits())
    }
  }

  stand_in = beside(marker)
  for edit sample in samples {
    if sample is none { sample = marker } else if sample == marker { sample = stand_in }
  }
}

// What's written for a recorded value that equals the marker. A step toward 0 can't overflow. The
// floats next to 0 are subnormal, and some readers would take those for 0.
fn beside(marker: Marker) -> F32 {
  claim result != marker and result.is_finite()

  if marker == 0.0 { F32.smallest_normal() } else { marker.nextafter(0.0) }
}
