// A spacecraft's values, with the rules and the upload limit that go with them.
import server/store
import ./rule_text
import ./rules { Rule, is_obeyed }
import ./values { Label, OnBoard, UploadLimit, Values }

pub type Configuration {
  pub readonly upload_limit: UploadLimit,
  pub readonly values: Values,
  pub readonly rules: List<NamedRule>,
}

pub Configuration is store.Row, Equal

pub data NamedRule { name: Text, rule: Rule }

// Every rule is evaluated at each stopping point, so this bounds the work of checking a sequence.
const max_terms = 50_000

pub type Invalid =
  | unreadable_rule(rule: Text, reason: Text)
  | unknown_parameter(rule: Text, parameter: Text)
  | too_many_terms
  | broken_rules(List<Text>)

pub fn Configuration.new(
  upload_limit: UploadLimit,
  take values: Values,
  rule_texts: Map<Label, Text>,
) -> Configuration {
  claim if succeeds { result.allows(SpecMap.of(result.values)) }
  claim if succeeds {
    result.upload_limit == upload_limit and identical(result.values, old values)
  }

  rules = read_rules(rule_texts, values)
  configuration = Configuration { upload_limit, values, rules }
  broken = configuration.broken_rules(configuration.values)
  if not broken.is_empty() { fail Invalid.broken_rules(broken) }
  configuration
}

// The same rules and limit with other values, or none if those break a rule.
pub fn Configuration.with_values(self, take values: Values) -> Configuration? {
  claim if result is some(new) { new.allows(SpecMap.of(new.values)) }

  if @broken_rules(values).is_empty() { Configuration { ..self, values } } else { none }
}

fn read_rules(rule_texts: Map<Label, Text>, values: Values) -> List<NamedRule> {
  var parsed = List<NamedRule>(), term_count = 0
  for name, text in rule_texts {
    rule = rule_text.parse(text) catch e {
      fail Invalid.unreadable_rule(name, "{e.message}, at byte {e.offset + 1}")
    }

    for term in rule.terms() {
      term_count += 1
      if term is :scaled(_, parameter) and not values.has(parameter) {
        fail Invalid.unknown_parameter(name, parameter)
      }
    }

    if term_count > max_terms { fail Invalid.too_many_terms }
    parsed.push(NamedRule { name, rule })
  }

  parsed
}

// Whether every declared rule holds for these values.
pub spec fn Configuration.allows(self, values: OnBoard) -> Bool {
  every named in @rules { is_obeyed(named.rule, values) }
}

// The names of the rules that these values break, in the order that they were declared.
pub fn Configuration.broken_rules(self, values: Values) -> List<Text> {
  claim result.is_empty() == @allows(SpecMap.of(values))

  var broken = List<Text>()
  for named in @rules {
    if not named.rule.holds(values) { broken.push(named.name) }
  }

  broken
}
