// Netpbm's bitmap format, which is a short header and then the bits.
import ./mask { Mask }

pub fn encode(ink: Mask) -> List<u8> {
  var file = "P4\n{ink.width} {ink.bottom}\n".into_bytes()
  for y in 0..ink.bottom { ink.pack_row(y, edit file) }
  file
}
