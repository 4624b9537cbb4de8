// Wraps a packet's contents, so that damage on the way shows. A frame is the size of its contents,
// then the contents, and then a CRC-32 of both.

import crc { crc32, crc32_of, crc32_shows_change }
import cursor
import leb128

const checksum_size = 4

pub fn wrap(contents: [u8]) -> List<u8> {
  claim is_intact(result) and contents_of(result) == contents

  var frame = List<u8>()
  cursor.put_length_prefixed(edit frame, contents)
  frame.put_le32(crc32(0, frame))
  frame
}

// Returns none if the frame is damaged. The checksum catches any one changed byte, and the size
// catches any bytes that were lost from the end or added to it, which the checksum might miss.
pub fn unwrap(frame: [u8]) -> [u8]? {
  claim (result is not none) == is_intact(frame)
  claim if result is some(contents) { contents == contents_of(frame) }

  end = frame.size - checksum_size
  checksum = try frame.le32(end)
  if checksum != crc32(0, frame[..end]) { return none }

  var input = cursor.new(frame)
  contents = input.length_prefixed() catch _ { return none }
  if input.remaining() == checksum_size { contents } else { none }
}

// The rest is for the claims above, and is never compiled.

pub spec fn is_intact(frame: [u8]) -> Bool {
  start = leb128.end(frame, 0)
  end = frame.size - 4
  start > 0
    and start + leb128.first(frame) == end
    and frame[end..] == crc32_of(0, frame[..end]).le_bytes()
}

pub spec fn contents_of(frame: [u8]) -> [u8] {
  require is_intact(frame)

  frame[leb128.end(frame, 0)..frame.size - 4]
}

pub proof fn a_changed_byte_shows(frame: [u8], at: Int, byte: u8) {
  require is_intact(frame), 0 <= at < frame.size, byte != frame[at]
  claim not is_intact(frame.with_item_at(at, byte))

  spec end = frame.size - 4
  if at < end { crc32_shows_change(0, frame[..end], at, byte) }
}

// So one that's cut short or extended is never intact.
pub proof fn no_frame_starts_another(short: [u8], long: [u8]) {
  require short.size < long.size, long[..short.size] == short
  claim not (is_intact(short) and is_intact(long))
}
