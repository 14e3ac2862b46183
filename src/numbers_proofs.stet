// Why reading and writing a number's bytes does what `stored` says.
part of numbers

proof fn one_byte_each(bytes: [u8], at: Int) {
  require 0 <= at < bytes.size

  about stored(1, bytes, at)
  claim stored(1, bytes, at) == bytes[at]
}

// Masking a word leaves the number that its first bytes stand for.
proof fn low_bytes(word: u64, bytes: [u8], width: Width) {
  require width <= bytes.size
  require every k in 0..8 { u8.wrap(word >> (8 * k)) == (bytes.get(k) else 0) }
  claim word & (~u64(0) >> (64 - 8 * width)) == little_endian(bytes[..width])
}

// A number that fits loses nothing with its last bytes.
proof fn narrowed(number: u64, width: Width) {
  require width == 8 or number >> (8 * width) == 0
  claim little_endian(number.le_bytes()[..width]) == number
}

proof fn written_elsewhere(width: Width, before: [u8], after: [u8], at: Int, other: Int) {
  require after.size == before.size
  require every i in 0..after.size {
    at * width <= i < at * width + width or after[i] == before[i]
  }

  claim other == at or stored(width, after, other) == stored(width, before, other)
}

spec fn is_in_column(bytes: [u8], byte: u8, column: Int, n: Int) -> Bool {
  opaque

  require n > 0

  byte == 0 or any at in 0..bytes.size { at % n == column and bytes[at] == byte }
}
