// Why reading and writing a number's bytes does what `stored` says.
part of numbers

proof fn one_byte_each(bytes: [u8], at: Int) {
  require 0 <= at < bytes.size

  about stored(1, bytes, at)
  claim stored(1, bytes, at) == bytes[at]
}

// Masking a word leaves the number that its first bytes stand for.
proof fn low_bytes(word: u64, bytes: [u8], width: Width) {
  require width <= bytes.size
  require every k in 0..8 { u8.wrap(word >> (8 * k)) == (bytes.get(k) else 0) }
  claim word & (~u64(0) >> (64 - 8 * width)) == little_endian(bytes[..width]) by {
    cases width
    unfold little_endian(bytes[..width]) 9
  }
}

// A number that fits loses nothing with its last bytes.
proof fn narrowed(number: u64, width: Width) {
  require width == 8 or number >> (8 * width) == 0
  claim little_endian(number.le_bytes()[..width]) == number by {
    low_bytes(number, number.le_bytes(), width)
  }
}

proof fn written_elsewhere(width: Width, before: [u8], after: [u8], at: Int, other: Int) {
  require after.size == before.size
  require every i in 0..after.size {
    at * width <= i < at * width + width or after[i] == before[i]
  }

  claim other == at or stored(width, after, other) == stored(width, before, other)

  if other != at and 0 <= other and other * width + width <= after.size {
    prove other * width + width <= at * width or at * width + width <= other * width by {
      cases width
    }

    prove after[other * width..other * width + width]
      == before[other * width..other * width + width]
  }
}

proof fn zeros_added(width: Width, before: [u8], after: [u8], count: Int) {
  require count >= 0, holds_sizes(width, before), after.size == before.size + count * width
  require after[..before.size] == before, every i in before.size..after.size { after[i] == 0 }
  claim after.size / width == before.size / width + count and after.size % width == 0 by {
    cases width
  }

  claim every at in 0..after.size / width {
    stored(width, after, at) == stored(width, before, at)
  } by {
    prove at * width + width <= after.size
        and (at * width + width <= before.size or before.size <= at * width) by {
      cases width
    }

    cell = after[at * width..at * width + width]
    if before.size <= at * width {
      prove little_endian(cell) == 0 by { all_zeros(cell) }
    } else {
      prove cell == before[at * width..at * width + width]
    }
  }
}

proof fn all_zeros(bytes: [u8]) {
  require every byte in bytes { byte == 0 }
  claim little_endian(bytes) == 0

  if bytes.size > 0 { all_zeros(bytes[1..]) }
}

spec fn is_in_column(bytes: [u8], byte: u8, column: Int, n: Int) -> Bool {
  opaque

  require n > 0

  byte == 0 or any at in 0..bytes.size { at % n == column and bytes[at] == byte }
}

proof fn column_of(row: Int, column: Int, n: Int) {
  require 0 <= row, 0 <= column < n
  claim (row * n + column) % n == column
}

// A block is 32 whole rows, so a position in it has the same column as one in the whole list.
proof fn same_column(at: Int, n: Int) {
  require at >= 0, n > 0
  claim at % (32 * n) % n == at % n

  rest = at % (32 * n)
  column_of(32 * (at / (32 * n)) + rest / n, rest % n, n)
}

proof fn folding_keeps_columns(numbers: Numbers, byte: u8, place: Int, n: Int) {
  require numbers.width == 1, n > 0, place >= 0, is_in_column(numbers.bytes, byte, place, 32 * n)
  claim numbers.has_in_column(byte, place % n, n)

  prove every at in 0..numbers.bytes.size {
    if at % (32 * n) == place and numbers.bytes[at] == byte {
      numbers.has_in_column(byte, place % n, n)
    }
  } by {
    same_column(at, n)
    one_byte_each(numbers.bytes, at)
  }
}
