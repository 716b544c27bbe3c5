fn read_word(format: Format, word: u32) -> F32? { format.read(word.be_bytes()) }

test "a sample of four bytes is the nearest float, if it has one" {
  expect read_word(:ibm_float, 0x4110_0000) == 1.0
  expect read_word(:ibm_float, 0xc276_a000) == -118.625
  expect read_word(:ibm_float, 0x4600_0001) == 1.0  // The fraction needn't be normalized.
  expect read_word(:ibm_float, 0x7f00_0000) == 0.0
  expect read_word(:ibm_float, 0x60ff_ffff) == F32.max_value()
  expect read_word(:ibm_float, 0x6110_0000) == none
  expect read_word(:ibm_float, 0xffff_ffff) == none
  expect read_word(:int32, 0xffff_fffe) == -2.0
  expect read_word(:int32, 0x8000_0000) == -2147483648.0
  expect read_word(:int32, 0x7fff_ffff) == 2147483648.0
  expect read_word(:int32, 16_777_217) == 16777216.0
  expect read_word(:int32, 16_777_219) == 16777220.0
  expect read_word(:ieee_float, 0xc020_0000) == -2.5
  expect read_word(:ieee_float, 0x7f7f_ffff) == F32.max_value()
  expect read_word(:ieee_float, 0xff80_0000) == none
  expect read_word(:ieee_float, 0x7fc0_0000) == none
}

test "short integers are signed" {
  expect Format.int16.read([0x80, 0x01]) == -32767.0
  expect Format.int16.read([0x01, 0x80]) == 384.0
  expect Format.int8.read([0x80]) == -128.0
  expect Format.int8.read([0x7f]) == 127.0
}

test "a tiny IBM float is rounded to the nearest, and keeps its sign" {
  // The least 32-bit float is 0x1b80_0000 in this format.
  for (ibm, ieee) in [
    (0x1b80_0000, 1),
    (0x1b40_0001, 1),
    (0x1b40_0000, 0),
    (0x1bc0_0000, 2),
    (0x8000_0001, 0x8000_0000),
  ] {
    expect read_word(:ibm_float, u32(ibm))?.bits() == u32(ieee)
  }
}
