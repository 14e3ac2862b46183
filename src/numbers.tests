test "numbers read back as they were stored, however often the list has to widen" (
  sizes: List<Size>,
  last: Size,
) {
  var numbers = Numbers.new()
  for size in sizes { numbers.extend([size]) }
  numbers.extend([7, 0])
  numbers.set(sizes.size + 1, last)
  expect List.filled_by(numbers.count(), at => numbers.get(at)) == sizes + [7, last]
  expect numbers.run<2>(sizes.size) == [7, last]
  expect Numbers.of(numbers.width, numbers.bytes) == numbers
}

test "a list is no wider than it has to be" {
  for (size, width) in [(255, 1), (256, 2), (65_535, 2), (65_536, 3), (1 << 56, 8)] {
    var numbers = Numbers.new()
    numbers.extend([1, size])
    expect numbers.width == width
  }
}

test "each column's largest number is found" (rows: List<[u8; 3]>, repeats: u8, is_wide: Bool) {
  all_rows = List.filled(repeats % 40, [u8(1), 2, 3]) + rows
  scale = if is_wide { 300 } else { 1 }
  var numbers = Numbers.new()
  for [a, b, c] in all_rows { numbers.extend([Int(a) * scale, Int(b), Int(c)]) }

  largest = List.filled_by(3, column => Int(all_rows.map(row => row[column]).max() else 0))
  expect numbers.column_maxima(3) == [largest[0] * scale, largest[1], largest[2]]
}

expect Numbers.of(2, [1, 2, 3]) is none
expect Numbers.of(8, List.filled(8, 255)) is none
