test "numbers read back as they were stored, however often the list has to widen" (
  sizes: List<Size>,
  last: Size,
) {
  var numbers = Numbers.new()
  for size in sizes { numbers.extend([size]) }
  numbers.extend([7, 0])
  numbers.set(sizes.size + 1, last)
  expect List.filled_by(numbers.count(), at => numbers.get(at)) == sizes + [7, last]
  expect numbers.run<2>(sizes.size) == [7, last]
  expect Numbers.of(numbers.width, numbers.bytes) == numbers
}

test "a list is no wider than it has to be" {
  for (size, width) in [(255, 1), (256, 2), (65_535, 2), (65_536, 3), (1 << 56, 8)] {
    var numbers = Numbers.new()
    numbers.extend([1, size])
    expect numbers.width == width
  }
}

expect Numbers.of(2, [1, 2, 3]) is none
expect Numbers.of(8, List.filled(8, 255)) is none
