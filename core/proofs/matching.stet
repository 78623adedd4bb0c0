part of matching

proof fn all_bits(bits: u64, count: Int) {
  require 0 <= count <= 64,
    bits.count_ones() >= count,
    every at in count..64 { not has_bit(bits, at) }

  claim every at in 0..count { has_bit(bits, at) }
}
