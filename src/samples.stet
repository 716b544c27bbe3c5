// The ways in which SEG-Y stores a sample.

// `code` is the format's number in the file's header, and `width` is the bytes in a sample.
pub table Format | code: Int | width: Width {
  ibm_float      | 1         | 4
  int32          | 2         | 4
  int16          | 3         | 2
  ieee_float     | 5         | 4
  int8           | 8         | 1
}

pub type Width = Int where 1 <= it <= 4

// Returns the nearest 32-bit float, or none if the sample is NaN, infinite or too large.
pub fn Format.read(self, sample: [u8]) -> F32? {
  require sample.size == @width

  strength = match self {
    :ibm_float => F32(ibm_value(sample.load_be32(0)))
    :int32 => F32(i32.wrap(sample.load_be32(0)))
    :int16 => F32(i16.wrap(sample.load_be16(0)))
    :ieee_float => F32.from_bits(sample.load_be32(0))
    :int8 => F32(i8.wrap(sample[0]))
  }

  if strength.is_finite() { strength } else { none }
}

// An IBM float has a sign, a power of 16 that's offset by 64, and a fraction of 24 bits. An F64
// holds each of them exactly, so a sample is only rounded once.
fn ibm_value(bits: u32) -> F64 {
  power = Int((bits >> 24) & 0x7f) - 64
  size = F64(bits & 0xff_ffff).ldexp(4 * power - 24)
  if (bits >> 31) == 0 { size } else { -size }
}
