// Wraps a packet's contents, so that damage on the way shows. A frame is the size of its contents,
// then the contents, and then a CRC-32 of both.

import crc { crc32 }
import cursor

const checksum_size = 4

pub fn wrap(contents: [u8]) -> List<u8> {
  var frame = List<u8>()
  cursor.put_length_prefixed(edit frame, contents)
  frame.put_le32(crc32(0, frame))
  frame
}

// Returns none if the frame is damaged. The checksum catches any one changed byte, and the size
// catches any bytes that were lost from the end or added to it, which the checksum might miss.
pub fn unwrap(frame: [u8]) -> [u8]? {
  end = frame.size - checksum_size
  checksum = try frame.le32(end)
  if checksum != crc32(0, frame[..end]) { return none }

  var input = cursor.new(frame)
  contents = input.length_prefixed() catch _ { return none }
  if input.remaining() == checksum_size { contents } else { none }
}
