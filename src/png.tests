import ./drawings { mask_of }

expect adler32("Wikipedia") == 0x11e6_0398

test "each row has a filter byte, and ink is 0" {
  expect scanlines(mask_of("#.......# .#.......")) == [0, 0x7f, 0x7f, 0, 0xbf, 0xff]
}

test "only the last block is marked as the last" {
  expect zlib_stored(List.filled(65_535, u8(7)))[2..7] == [1, 0xff, 0xff, 0, 0]
  stream = zlib_stored(List.filled(65_536, u8(7)))
  expect stream[2] == 0 and stream[65_542..65_548] == [1, 1, 0, 0xfe, 0xff, 7]
}
