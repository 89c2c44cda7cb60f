fn numbers(text: Str) -> List<Int>? {
  var found = List<Int>()
  (try Series.parse(text)).for_each(number => found.push(number))
  found
}

expect numbers("1:3,8,16:50:16") == [1, 2, 3, 8, 16, 32, 48]
expect numbers("4,0:6:2,3:5") == [4, 0, 2, 6, 3, 5]
expect numbers("999999999:1000000000:1000000000") == [999_999_999]

test "a malformed series is refused" {
  expect numbers(each("", "1,", "3:2", "1:5:0", "1:2:3:4", ":4", "-1", "x", "1000000001")) is none
}

test "the help's defaults read back as they're printed" {
  series = Series.parse("1:3,8,16:50:16") else panic("it's well formed")
  expect "{series}" == "1:3,8,16:50:16"
}

// Few numbers, so that runs often overlap.
type Digit = Int where 0 <= it <= 9
type Stride = Int where 1 <= it <= 4
type Written = List<(Digit, Digit, Stride)> where 1 <= it.size <= 4

test "each number that's written comes once, in the order written" (runs: Written) {
  var parts = List<Text>(), expected = List<Int>()
  for (first, length, step) in runs {
    parts.push("{first}:{first + length}:{step}")
    for offset in 0..=length {
      if offset % step == 0 { expected.push_unique(first + offset) }
    }
  }

  expect numbers(parts.join(",")) == expected
}
