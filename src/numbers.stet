// A list of sizes, each stored in as few bytes as the largest needs. In most cookbooks that's one.

// Eight bytes hold any Size.
pub type Width = Int where 1 <= it <= 8

// Each number has its lowest byte first.
pub type Numbers { pub readonly width: Width, pub readonly bytes: List<u8> }
  tested claim are_sizes(@width, @bytes)

pub fn Numbers.new() -> Numbers { Numbers { width: 1, bytes: [] } }

// Whether the bytes are a whole number of Sizes.
fn are_sizes(width: Width, bytes: [u8]) -> Bool {
  bytes.size % width == 0
    and (width < 8 or bytes.chunks(8).all(cell => Size.of(cell.load_le64(0)) is not none))
}

pub fn Numbers.of(width: Width, take bytes: List<u8>) -> Numbers? {
  if are_sizes(width, bytes) { Numbers { width, bytes } } else { none }
}

pub fn Numbers.count(self) -> Size { @bytes.size / @width }

// Returns the `n` numbers from `start`.
pub inline fn Numbers.run<n>(self, start: Size) -> [Size; n] {
  var run: [Size; n] = [0; n]
  if @width == 1 {
    cells = @bytes[start..start + n]
    for i in 0..n { run[i] = cells[i] }
  } else {
    for i in 0..n { run[i] = @get(start + i) }
  }

  run
}

pub fn Numbers.get(self, at: Size) -> Size {
  word = @bytes[at * @width..].load_le64_padded()
  Int(word & (~u64(0) >> (64 - 8 * @width)))
}

// Takes the numbers as rows of `n`, which they must fill, and returns the largest in each column.
pub fn Numbers.column_maxima(self, n: Size) -> List<Size> {
  require n > 0

  var maxima = List<Size>.filled(n, 0)
  if @width == 1 {
    for at, byte in block_maxima(@bytes, 32 * n) { maxima[at % n] = max(maxima[at % n], byte) }
  } else {
    for start in 0..@count() by n {
      for column in 0..n { maxima[column] = max(maxima[column], @get(start + column)) }
    }
  }

  maxima
}

simd fn block_maxima(bytes: [u8], block_size: Size) -> List<u8> {
  require block_size > 0

  var maxima = List.filled(block_size, u8(0))
  for block in bytes.chunks(block_size) {
    edit part = maxima[..block.size]
    for at in 0..block.size { part[at] = max(part[at], block[at]) }
  }

  maxima
}

pub inline fn Numbers.set(edit self, at: Size, number: Size) {
  if @width == 1 and number <= 255 { @bytes[at] = u8(number) } else { @set_wide(at, number) }
}

fn Numbers.set_wide(edit self, at: Size, number: Size) {
  while @width < 8 and number >> (8 * @width) != 0 { @widen() }
  @bytes.chunk(at, @width).copy_from(u64(number).le_bytes()[..@width])
}

fn Numbers.widen(edit self) {
  var wider = List.filled(@count() * (@width + 1), u8(0))
  for at in 0..@count() {
    wider.chunk(at, @width + 1)[..@width].copy_from(@bytes.chunk(at, @width))
  }

  @bytes = wider
  @width += 1
}

pub inline fn Numbers.extend<n>(edit self, run: [Size; n]) {
  var narrow = [u8(0); n], all_bits = 0
  for i in 0..n {
    narrow[i] = u8.wrap(run[i])
    all_bits |= run[i]
  }

  if @width == 1 and all_bits <= 255 { @bytes.extend(narrow) } else { @extend_wide(run) }
}

fn Numbers.extend_wide(edit self, run: [Size]) {
  start = @count()
  @bytes.grow_by(run.size * @width, 0)
  for i, number in run { @set_wide(start + i, number) }
}
