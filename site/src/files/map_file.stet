// A map's file is a heading, then its record, and then a checksum of both.
import bytes
import crc

import ./record { Record }

pub const heading = "Let the Line Meander, map 1\n"

const checksum_size = 4

pub type Refusal = not_a_map | damaged

pub fn write(map: Record) -> List<u8> {
  claim record_in(result) == map

  var file = concat([heading, bytes.encode(map)])
  file.put_le32(crc.crc32(0, file))
  file
}

spec fn record_in(file: [u8]) -> Record? {
  if file.size < heading.size + 4 { return none }
  bytes.try_decode<Record>(file[heading.size..file.size - 4])
}

pub fn read(file: [u8]) -> Record {
  claim if succeeds { record_in(file) == result }

  if not file.starts_with(heading) { fail Refusal.not_a_map }
  end = file.size - checksum_size
  if end < heading.size or file.le32(end) != crc.crc32(0, file[..end]) { fail Refusal.damaged }
  bytes.try_decode<Record>(file[heading.size..end]) else fail Refusal.damaged
}
