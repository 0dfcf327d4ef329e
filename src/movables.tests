import ./helpers { configured, values_of, via_of }
import ./orders { Setting }

const start = "en=1 on=5 off=10 fixed=0"

fn heater() -> List<Movable> {
  list(values_of(start), values_of("on=15 off=20"), via_of("en=0 off=13,18,99"))
}

test "a parameter's values are ranked by how far they are from its final one" {
  expect heater() == [
    Movable { name: "on", values: [15, 5], start_rank: 1, is_in_via: false },
    Movable { name: "off", values: [20, 18, 13, 10, 99], start_rank: 3, is_in_via: true },
    Movable { name: "en", values: [1, 0], start_rank: 0, is_in_via: true },
  ]
}

test "a group's settings are sent with the values that they stand for" {
  group = [(2, 1), (0, 0), (1, 4)].map(((parameter, rank)) => Setting { parameter, rank })
  expect upload(group, heater()) == values_of("on=15 off=99 en=0")
}

test "a rule is searched if a new value or a temporary one may break it" {
  rules: List<Text> = ["on < off", "off <= 99", "off < 99", "en >= 0", "en > fixed", "fixed == 0"]
  constraints = constraints_of(configured(1, values_of(start), rules), heater())
  expect binding(constraints, heater()).map(it => copy it.name) == ["r0", "r2", "r4"]
}
