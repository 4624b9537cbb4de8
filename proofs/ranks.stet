// Why no two nodes have the same rank: the scrambling can be undone.

part of election

// Takes the steps back, last first. Each multiplier is the inverse of one in `scramble`, modulo
// 2^64.
spec fn unscramble(bits: u64) -> u64 {
  third = unshift(bits, 31)
  second = unshift(third *% 0x3196_42b2_d24d_8ec3, 27)
  first = unshift(second *% 0x96de_1b17_3f11_9089, 30)
  first -% 0x9e37_79b9_7f4a_7c15
}

spec fn unshift(bits: u64, places: u8) -> u64 {
  bits ^ (bits >> places) ^ ((bits >> places) >> places)
}

proof fn scrambling_is_undone(bits: u64) {
  claim unscramble(scramble(bits)) == bits

  spec first = bits +% 0x9e37_79b9_7f4a_7c15
  spec second = (first ^ (first >> 30)) *% 0xbf58_476d_1ce4_e5b9
  spec third = (second ^ (second >> 27)) *% 0x94d0_49bb_1331_11eb

  // There's a step here for each shift and each product in `scramble`.
  shifts_are_undone(first)
  shifts_are_undone(second)
  shifts_are_undone(third)
  products_are_undone(first ^ (first >> 30))
  products_are_undone(second ^ (second >> 27))
}

proof fn shifts_are_undone(bits: u64) {
  claim unshift(bits ^ (bits >> 27), 27) == bits
  claim unshift(bits ^ (bits >> 30), 30) == bits
  claim unshift(bits ^ (bits >> 31), 31) == bits
}

proof fn products_are_undone(bits: u64) {
  claim (bits *% 0xbf58_476d_1ce4_e5b9) *% 0x96de_1b17_3f11_9089 == bits
  claim (bits *% 0x94d0_49bb_1331_11eb) *% 0x3196_42b2_d24d_8ec3 == bits

  product_is_undone(bits, 0xbf58_476d_1ce4_e5b9, 0x96de_1b17_3f11_9089)
  product_is_undone(bits, 0x94d0_49bb_1331_11eb, 0x3196_42b2_d24d_8ec3)
}

proof fn product_is_undone(bits: u64, factor: u64, inverse: u64) {
  require Int(factor) * Int(inverse) % (1 << 64) == 1
  claim (bits *% factor) *% inverse == bits
}
