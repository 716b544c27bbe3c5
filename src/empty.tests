test "the marker is the nearest 32-bit float, and is never -0" {
  (text, bits) = each(
    ("-999.25", 0xc479_d000),
    (" +9.999E3 ", 0x461c_3c00),
    (".1", 0x3dcc_cccd),
    ("1.00000005960464477539063", 0x3f80_0001),  // By way of an F64, this would be rounded to 1.
    ("-3.4028235e38", 0xff7f_ffff),
    ("-0", 0),
    ("-1e-60", 0),
  )

  expect read_marker(text).bits() == bits
}
