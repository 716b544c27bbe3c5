test "the marker is the nearest 32-bit float, and is never -0" {
  (text, bits) = each(
    ("-999.25", 0xc479_d000),
    (" +9.999E3 ", 0x461c_3c00),
    (".1", 0x3dcc_cccd),
    ("1.00000005960464477539063", 0x3f80_0001),  // By way of an F64, this would be rounded to 1.
    ("-3.4028235e38", 0xff7f_ffff),
    ("-0", 0),
    ("-1e-60", 0),
  )

  expect read_marker(text).bits() == bits
}

test "a recorded value is moved off the largest and smallest markers too" {
  (marker, moved) = each((0x7f7f_ffff, 0x7f7f_fffe), (0xff7f_ffff, 0xff7f_fffe), (1, 0))
  number = F32.from_bits(u32(marker))
  var samples: List<F32?> = [none, number, 2.0]
  mark(edit samples, number)
  expect samples.map(sample => sample?.bits()) == [u32(marker), u32(moved), 0x4000_0000]
}
