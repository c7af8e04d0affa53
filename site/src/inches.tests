expect [0, 1, 6, 16, 22, -4, -24].map(show) == ["0", "¹\u{2044}₁₆", "⅜", "1", "1⅜", "−¼", "−1½"]
expect [4, 0, -4].map(show_signed) == ["+¼", "0", "−¼"]
expect spell(6) == "3/8" and spell(24) == "1 1/2" and spell(32) == "2"

test "a length can be typed in several ways" {
  expect read(each("3/8", "6/16", "3e", ".375", "0.375", "⅜", " 3/8\" ", "3/8 inch")) == 6
  expect read(each("1 1/2", "1  1/2", "1.5", "1½", "1 ½")) == 24
  expect read("e") == 2 and read("q") == 4 and read("h") == 8 and read("3q") == 12
  expect read("0") == 0 and read("1") == 16 and read("4") == 64
}

test "a figure that's doubtful, too large or off the tape isn't guessed at" {
  expect read(each("11/4", "1h", "2h", "1q", "9e")) is none
  expect read(each("5", "4 1/16", "38", "99999999999999999999")) is none
  expect read(each("1/3", "1/32", ".3", "1/0", "0/0", "", ".", "/", "1/", "-1", "1 2")) is none
}

test "every length reads back, as typed and as printed" {
  length = Length.of(each(0..=longest)) else panic("it's in range")
  expect read(spell(length)) == length
  expect read(show(length)) == length
}
