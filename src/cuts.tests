import ./helpers { configured, values_of }

// Whether these parts may replace an upload that lowers a heater's band, and sets a to 0.
fn is_accepted(parts: List<Text>, limit: UploadLimit = 2) -> Bool {
  start = values_of("on=15 off=20 a=1 b=1")
  heater = configured(3, start, ["on < off"])
  passes_check(parts.map(it => values_of(it)), values_of("on=5 off=10 a=0"), heater, start, limit)
}

test "a cut is accepted if the rules hold between its parts" {
  expect is_accepted(["on=5", "off=10 a=0"]) and is_accepted(["on=5 off=10", "a=0"])
  expect not is_accepted(["off=10 a=0", "on=5"])
  expect not is_accepted(["a=0", "off=10", "on=5"])
}

test "a part that's over the limit is refused" {
  expect is_accepted(["on=5", "off=10", "a=0"], limit: 1)
  expect not is_accepted(["on=5", "off=10 a=0"], limit: 1)
}

test "a cut that misses a value, repeats one or adds one is refused" {
  expect not is_accepted(["on=5 off=10"])
  expect not is_accepted(["on=5 a=0", "off=10 a=0"])
  expect not is_accepted(["on=5 off=10", "a=0 b=1"])
  expect not is_accepted(["on=5 off=10", "a=2"])
}
