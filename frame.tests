test "contents of any size come back" {
  contents = List.filled_by(each(0, 1, 127, 128, 70_000), at => u8.wrap(at))
  expect unwrap(wrap(contents)) == contents[..]
}

test "a frame is refused with any one byte changed to any other" {
  frame = wrap(List.filled(each(0, 20, 130), u8(0)))
  for at in 0..frame.size {
    for flipped in 1..=255 {
      var changed = copy frame
      changed[at] ^= u8(flipped)
      expect unwrap(changed) is none
    }
  }
}

test "a frame is refused if it's cut short or extended" (contents: List<u8>, more: List<u8>) {
  frame = wrap(contents)
  for size in 0..frame.size { expect unwrap(frame[..size]) is none }
  expect (unwrap(frame + more) is none) == not more.is_empty()
}

fn with_checksum(take bytes: List<u8>) -> List<u8> {
  bytes.put_le32(crc32(0, bytes))
  bytes
}

test "that's so even where the checksum happens to be right" {
  expect unwrap(with_checksum(wrap("light"))) is none

  // These contents have the checksum of the frame so far in their middle.
  start = with_checksum([9, 1, 2])
  frame = wrap(concat([start[1..], "end"]))
  expect frame.starts_with(start) and unwrap(start) is none
}
