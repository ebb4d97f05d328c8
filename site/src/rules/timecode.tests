test "hours are written only when there are some" {
  expect [0, 59, 200, 3599].map(write) == ["0:00", "0:59", "3:20", "59:59"]
  expect [3600, 3845].map(write) == ["1:00:00", "1:04:05"]
}

test "a time can be typed in several ways" {
  expect parse("3") == 180
  expect parse(":45") == 45
  expect parse(" 03:20 ") == 200
  expect parse("90:00") == 5400
  expect parse("1:04:05") == 3845
}

test "what isn't plainly a time is refused" {
  expect parse(each("", ":", "3:", "3:5", "3:60", "-3", "2.5", "1:2:03", "1:00:00:00", "long"))
    is none
  expect parse(each("100:00:00", "9223372036854775807", "99999999999999999999:00")) is none
}

test "a time that's written reads back" (seconds: Seconds) {
  expect parse(write(seconds)) == seconds
}
