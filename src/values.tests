import random
import ./helpers { random_value, through_floats }

test "a value that's shown reads back exactly" (value: Value) {
  expect show_value(value).decode<Value>() == value
}

test "no value is changed by a client that uses floats, and only a long one is in quotes" {
  var rng = random.new(1)
  for digit_count in 1..=19 {
    for _ in 0..500 {
      value = random_value(edit rng, digit_count)
      shown = show_value(value).text()
      expect json.decode<Value>(through_floats(shown)) == value
      expect shown.starts_with(`"`) == (digit_count > 15)
    }
  }
}

test "a float is read in any of the ways that clients write one" {
  expect json.decode<Value>(each("1.5e-7", "1.5e-07", "1.5E-7")) == 0.00000015
  expect json.decode<Value>(each("9000000000.0", "9e+09", "9.0E9")) == 9_000_000_000
}

test "every number of places is shown exactly, at both ends of the range" {
  (places, whole) = (each(0..=9), each(0, 1, 10, 8_999_999_990))
  sign = each("", "-")
  text = if places == 0 { "{sign}{whole + 10}" } else { "{sign}{whole}.{1.zero_pad(places)}" }
  is_long = whole == 8_999_999_990 and places > 5
  expect show_value(Number.read(text) else panic("it's a number")).text()
    == if is_long { json.quote(text) } else { text }
}

test "a value is shown without needless zeros" {
  expect show_value(100).text() == "100"
  expect show_value(0).text() == "0"
  expect show_value(-5.5).text() == "-5.5"
  expect show_value(0.000000001).text() == "0.000000001"
}

expect is_name("heater.on_2") and is_name("a".repeat(64))
expect not is_name(each("", "2a", "a b", "a-b", "é", "..")) and not is_name("a".repeat(65))
