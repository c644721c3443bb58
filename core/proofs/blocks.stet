// Facts about masks.

part of blocks

// Counting a mask's bits counts the next `size` items that pass a test.
pub proof fn count_bits(mask: u64, start: Int, size: Int, test: fn(Int) -> Bool) {
  require 0 <= start, 0 <= size <= 64
  require every k in 0..64 { has_bit(mask, k) == (k < size and test(start + k)) }
  claim range_list(0, start + size).count(test)
    == range_list(0, start).count(test) + mask.count_ones()
  decreases size

  if size == 0 {
    no_bits_is_zero(mask)
  } else {
    without_bit(mask, size - 1)
    count_bits(mask & ~(u64(1) << (size - 1)), start, size - 1, test)
  }
}

proof fn no_bits_is_zero(mask: u64) {
  require every k in 0..64 { not has_bit(mask, k) }
  claim mask == 0
}

proof fn without_bit(mask: u64, bit: Int) {
  spec rest = mask & ~(u64(1) << bit)

  require 0 <= bit < 64

  claim mask.count_ones() == rest.count_ones() + Int(has_bit(mask, bit))
  claim every k in 0..64 { has_bit(rest, k) == (k != bit and has_bit(mask, k)) }
}
