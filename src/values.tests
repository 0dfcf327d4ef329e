test "a value that's shown reads back exactly" (value: Value) {
  expect show_value(value).decode<Value>() == value
}

test "every number of places is shown exactly, at both ends of the range" {
  (places, whole) = (each(0..=9), each(0, 1, 10, 8_999_999_990))
  sign = each("", "-")
  text = if places == 0 { "{sign}{whole + 10}" } else { "{sign}{whole}.{1.zero_pad(places)}" }
  expect show_value(Number.read(text) else panic("it's a number")).text() == text
}

test "a value is shown without needless zeros" {
  expect show_value(100).text() == "100"
  expect show_value(0).text() == "0"
  expect show_value(-5.5).text() == "-5.5"
  expect show_value(0.000000001).text() == "0.000000001"
}

expect is_name("heater.on_2") and is_name("a".repeat(64))
expect not is_name(each("", "2a", "a b", "a-b", "é", "..")) and not is_name("a".repeat(65))
