// What the tests of several modules share.
import json
import ./configuration { Configuration }
import ./values { Label, Values }

// Reads text such as "a=1 b=-2.5".
pub fn values_of(text: Str) -> Values {
  members = text.words().map(word => "\"{word.replace("=", "\":")}")
  json.decode<Values>("\{{members.join(",")}\}") catch _ { panic("a test's values are readable") }
}

// The rules are named r0, r1 and so on.
pub fn configured(upload_limit: Int, start: Values, rules: [Text]) -> Configuration {
  var texts = Map<Label, Text>()
  for i, text in rules { texts["r{i}"] = text }
  Configuration(upload_limit, start, texts)
}
