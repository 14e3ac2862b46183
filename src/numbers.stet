// A list of sizes, each stored in as few bytes as the largest needs. In most cookbooks that's one.
part numbers_proofs

// Eight bytes hold any Size.
pub type Width = Int where 1 <= it <= 8

// Each number has its lowest byte first.
pub type Numbers { pub readonly width: Width, pub readonly bytes: List<u8> }
  claim holds_sizes(@width, @bytes)

// The number that's stored at a position, or 0 if there's none.
pub spec fn stored(width: Width, bytes: [u8], at: Int) -> Int {
  opaque

  claim result >= 0

  if at < 0 or at * width + width > bytes.size { return 0 }
  little_endian(bytes[at * width..at * width + width])
}

// Whether the bytes are a whole number of Sizes.
pub spec fn holds_sizes(width: Width, bytes: [u8]) -> Bool {
  bytes.size % width == 0
    and (width < 8 or every at in 0..bytes.size / 8 { stored(8, bytes, at) <= 1 << 56 })
}

pub spec fn Numbers.item(self, at: Int) -> Int { stored(@width, @bytes, at) }

// Whether a number is 0, or is somewhere in one column of rows of `n`.
pub spec fn Numbers.has_in_column(self, number: Int, column: Int, n: Int) -> Bool {
  require n > 0

  number == 0 or any at in 0..@count() { at % n == column and @item(at) == number }
}

pub fn Numbers.new() -> Numbers {
  claim result.count() == 0

  Numbers { width: 1, bytes: [] }
}

fn are_sizes(width: Width, bytes: [u8]) -> Bool {
  claim result == holds_sizes(width, bytes)

  if bytes.size % width != 0 { return false }
  if width < 8 { return true }
  for at in 0..bytes.size / 8 {
    if Size.of(bytes.load_le64(8 * at)) is none { return false }
  }

  true
}

pub fn Numbers.of(width: Width, take bytes: List<u8>) -> Numbers? {
  claim (result is not none) == holds_sizes(width, bytes)
  claim if result is some(numbers) { numbers.width == width and numbers.bytes == bytes }

  if are_sizes(width, bytes) { Numbers { width, bytes } } else { none }
}

pub fn Numbers.count(self) -> Size { @bytes.size / @width }

// Returns the `n` numbers from `start`.
pub inline fn Numbers.run<n>(self, start: Size) -> [Size; n] {
  claim every i in 0..n { start + i < @count() and result[i] == @item(start + i) }

  var run: [Size; n] = [0; n]
  if @width == 1 {
    cells = @bytes[start..start + n]
    for i in 0..n { run[i] = cells[i] }
  } else {
    for i in 0..n { run[i] = @get(start + i) }
  }

  run
}

pub fn Numbers.get(self, at: Size) -> Size {
  require at * @width < @bytes.size
  claim at < @count() and result == @item(at)

  word = @bytes[at * @width..].load_le64_padded()
  proof low_bytes(word, @bytes[at * @width..], @width)
  Int(word & (~u64(0) >> (64 - 8 * @width)))
}

// Takes the numbers as rows of `n`, which they must fill, and returns the largest in each column.
pub fn Numbers.column_maxima(self, n: Size) -> List<Size> {
  require n > 0
  claim result.size == n
  claim every at in 0..@count() { @item(at) <= result[at % n] }
  claim every column in 0..n { @has_in_column(result[column], column, n) }

  var maxima = List<Size>.filled(n, 0)
  if @width == 1 {
    folded = block_maxima(@bytes, 32 * n)
    for at, byte in folded {
      invariant every i in 0..at { folded[i] <= maxima[i % n] }

      prove @has_in_column(byte, at % n, n)
      maxima[at % n] = max(maxima[at % n], byte)
    }
  } else {
    for start in 0..@count() by n {
      for column in 0..n {
        prove (start + column) % n == column
        maxima[column] = max(maxima[column], @get(start + column))
      }
    }
  }

  maxima
}

simd fn block_maxima(bytes: [u8], block_size: Size) -> List<u8> {
  require block_size > 0
  claim result.size == block_size
  claim every i in 0..bytes.size { bytes[i] <= result[i % block_size] }
  claim every at in 0..block_size { is_in_column(bytes, result[at], at, block_size) }

  var maxima = List.filled(block_size, u8(0))
  for k in 0..bytes.size.ceil_div(block_size) {
    block = bytes.chunk_up_to(k, block_size)
    edit part = maxima[..block.size]
    for at in 0..block.size { part[at] = max(part[at], block[at]) }
  }

  maxima
}

pub inline fn Numbers.set(edit self, at: Size, number: Size) {
  claim @count() == (old self).count() and @item(at) == number
  claim every other in 0..@count() { other == at or @item(other) == (old self).item(other) }

  if @width == 1 and number <= 255 { @bytes[at] = u8(number) } else { @set_wide(at, number) }
}

fn Numbers.set_wide(edit self, at: Size, number: Size) {
  claim @count() == (old self).count() and @item(at) == number
  claim every other in 0..@count() { other == at or @item(other) == (old self).item(other) }

  while @width < 8 and number >> (8 * @width) != 0 {
    invariant @count() == (old self).count()

    @widen()
  }

  spec earlier = @bytes
  @bytes.chunk(at, @width).copy_from(u64(number).le_bytes()[..@width])
  prove stored(@width, @bytes, at) == number by { narrowed(u64(number), @width) }

  prove every other in 0..@bytes.size / @width {
    other == at or stored(@width, @bytes, other) == stored(@width, earlier, other)
  } by {
    written_elsewhere(@width, earlier, @bytes, at, other)
  }
}

fn Numbers.widen(edit self) {
  require @width < 8
  claim @count() == (old self).count()
  claim every at in 0..@count() { @item(at) == (old self).item(at) }

  var wider = List.filled(@count() * (@width + 1), u8(0))
  for at in 0..@count() {
    invariant every i in at * (@width + 1)..wider.size { wider[i] == 0 }

    spec earlier = wider
    wider.chunk(at, @width + 1)[..@width].copy_from(@bytes.chunk(at, @width))
    prove every i in 0..at {
      stored(@width + 1, wider, i) == stored(@width + 1, earlier, i)
    }

    spec cell = @bytes[at * @width..at * @width + @width]
    prove stored(@width + 1, wider, at) == @item(at) by { little_endian_push(cell, 0) }
  }

  @bytes = wider
  @width += 1
}

pub inline fn Numbers.extend<n>(edit self, run: [Size; n]) {
  spec start = (old self).count()
  claim @count() == start + n
  claim every at in 0..start { @item(at) == (old self).item(at) }
  claim every i in 0..n { @item(start + i) == run[i] }

  var narrow = [u8(0); n], all_bits = 0
  for i in 0..n {
    invariant all_bits >= 0
      and every j in 0..i { run[j] <= all_bits and narrow[j] == u8.wrap(run[j]) }

    narrow[i] = u8.wrap(run[i])
    all_bits |= run[i]
  }

  if @width == 1 and all_bits <= 255 { @bytes.extend(narrow) } else { @extend_wide(run) }
}

fn Numbers.extend_wide(edit self, run: [Size]) {
  claim @count() == (old self).count() + run.size
  claim every at in 0..(old self).count() { @item(at) == (old self).item(at) }
  claim every i in 0..run.size { @item((old self).count() + i) == run[i] }

  start = @count()
  @bytes.grow_by(run.size * @width, 0)
  for i, number in run { @set_wide(start + i, number) }
}
