import ./helpers { values_of }

// The temporary values of a parameter that goes from `start` to `end`.
fn offered(offer: Str, start: Str = "5", end: Str = "15") -> Text {
  offers = json.decode<Offers>("\{\"on\":{offer}\}") catch _ { panic("an offer is readable") }
  via = resolve(
    offers,
    values_of("on={start}"),
    values_of(if start == end { "" } else { "on={end}" }),
  )
  via["on"].map(value => value.text().without_trailing_zeros()).join(" ")
}

test "a list is sorted, and loses its repeats and the starting and final values" {
  expect offered("[18, 99, 13, 13.0, 15, 5, -1]") == "-1 13 18 99"
  expect offered("[5, 15]") == ""
  expect offered("[0, 5]", end: "5") == "0"
}

test "steps lead from the starting value toward the new one, and stop short of it" {
  expect offered(`{"step":3}`) == "8 11 14"
  expect offered(`{"step":3}`, start: "15", end: "5") == "6 9 12"
  expect offered(`{"step":2.5}`) == "7.5 10 12.5"
  expect offered(each(`{"step":10}`, `{"step":9000000000}`)) == ""
  expect offered(`{"step":6000000000}`, "9000000000", "-9000000000") == "-3000000000 3000000000"
}

test "steps are just what adding the step again and again gives" {
  (end, step) = (each(-21..=21), each(1..=5))
  if end == 0 { return }
  var expected = List<Int>(), value = step * end.sign()
  while value.abs() < end.abs() {
    expected.push(value)
    value += step * end.sign()
  }

  expect offered("\{\"step\":{step}\}", "0", "{end}")
    == expected.sorted().map(it => "{it}").join(" ")
}

test "an empty list is refused, and so is a step that leads nowhere" {
  expect offered("[]") fails BadVia.empty_list("on")
  expect offered(each(`{"step":0}`, `{"step":-1}`)) fails BadVia.step_too_low("on")
  expect offered(`{"step":1}`, end: "5") fails BadVia.step_without_change("on")
}

fn counted(count: Int) -> Text { List.filled_by(count, i => "{100 + i}").join(",") }

test "a parameter has at most 20 temporary values" {
  expect offered("[{counted(20)},{counted(20)},5,15]").words().count() == 20
  expect offered("[{counted(21)}]") fails BadVia.too_many("on")
  expect offered(`{"step":1}`, end: "26").words().count() == 20
  expect offered(`{"step":1}`, end: "26.000000001") fails BadVia.too_many("on")
  expect offered(`{"step":0.000000001}`, "-9000000000", "9000000000") fails BadVia.too_many("on")
}

test "a batch has at most 2,000 temporary values" {
  current = values_of(List.filled_by(101, i => "p{i}=0").join(" "))
  lists = List.filled_by(100, i => "\"p{i}\":[{counted(20)}]").join(",")
  expect resolve(json.decode<Offers>("\{{lists},\"p100\":[0]\}"), current, Map()).size == 101
  expect resolve(
    json.decode<Offers>("\{{lists},\"p100\":[1]\}"),
    current,
    Map(),
  ) fails BadVia.too_many_in_all
}
