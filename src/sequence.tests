import ./helpers { configured, values_of, via_of }

fn checked(wanted: Str, uploads: List<Text>, via: Str = "") -> Sequence? {
  heater = configured(2, values_of("on=5 off=10 a=0 b=0"), ["on < off"])
  Sequence.checked(heater, values_of(wanted), uploads.map(upload => values_of(upload)), via_of(via))
}

test "a safe order is accepted, and has a way back from each stopping point" {
  sequence = checked("on=15 off=20 a=1", ["off=20 a=1", "on=15"]) else panic("it's safe")
  expect sequence.undos_between(0, 0).is_empty()
  expect sequence.undos_between(1, 0) == [values_of("off=10 a=0")]
  expect sequence.undos_between(2, 0) == [values_of("on=5"), values_of("off=10 a=0")]
}

test "an order that breaks a rule, partway or at its end, is refused" {
  expect checked("on=15 off=20", ["on=15", "off=20"]) is none
  expect checked("on=15", ["on=15"]) is none
  expect checked("on=15 off=20", ["on=15 off=20"]) is not none
}

test "an upload that's too large is refused" {
  expect checked("on=6 a=1 b=1", ["on=6 a=1 b=1"]) is none
}

test "an order that misses a value, or sends another, is refused" {
  expect checked("a=1 b=1", ["a=1"]) is none
  expect checked("a=1", ["a=1 b=1"]) is none
  expect checked("a=1", ["a=2", "a=1"]) is none
  expect checked("c=1", ["c=1"]) is none
}

test "a detour is accepted, and its way back retraces it" {
  sequence = checked("a=1", ["b=7 a=2", "a=0", "a=1 b=0"], "a=2 b=7") else panic("it's offered")
  expect sequence.undos_between(3, 0)
    == [values_of("a=0 b=7"), values_of("a=2"), values_of("a=0 b=0")]
  expect checked("a=1", ["a=1", "a=0", "a=1"], "a=") is not none
}

test "a detour is refused if it wasn't offered, breaks a rule or doesn't come back" {
  expect checked("a=1", ["a=3", "a=1"], "a=2 b=3") is none
  expect checked("a=1", ["a=1", "a=0", "a=1"], "b=3") is none
  expect checked("a=1", ["on=10", "a=1 on=5"], "on=10") is none
  expect checked("a=1", ["b=7", "a=1"], "b=7") is none
  expect checked("a=1", ["a=1", "a=2"], "a=2") is none
}

test "an upload that carries a value that's already on board is refused" {
  expect checked("a=1", ["a=1", "a=1"]) is none
  expect checked("a=1", ["a=1 b=0"], "b=7") is none
}

test "a sequence of over 5,000 values is refused" {
  back_and_forth: List<Text> = List.filled_by(4_999, i => "a={(i + 1) % 2}")
  expect checked("a=1 b=1", back_and_forth + ["b=1"], "a=") is not none
  expect checked("a=1 b=1 on=6", back_and_forth + ["b=1 on=6"], "a=") is none
}
