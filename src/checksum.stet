// Guards saved tables with a CRC-32. Unlike a damaged frame, a damaged table would spoil every
// call.

must not panic

import crc

pub fn with_checksum(take body: List<u8>) -> List<u8> {
  body.put_le32(crc.crc32(0, body))
  body
}

// Returns the bytes before the checksum, or none if they don't match it.
pub fn checked_body(saved: [u8]) -> [u8]? {
  checksum = try saved.le32(saved.size - 4)
  body = saved[..saved.size - 4]
  if crc.crc32(0, body) == checksum { body } else { none }
}
