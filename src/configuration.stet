// A spacecraft's values, with the rules and the upload limit that go with them.
import scan
import server/store
import ./rule_text
import ./rules { Comparison, Rule, is_obeyed, is_true, max_terms }
import ./values { Label, OnBoard, UploadLimit, Values }

pub type Configuration {
  pub readonly upload_limit: UploadLimit,
  pub readonly values: Values,
  pub readonly rules: Frozen<List<NamedRule>>,  // shared, so that reading a spacecraft is cheap
}

pub Configuration is store.Row, Equal

pub data NamedRule { name: Text, rule: Rule }

pub type Invalid =
  | unreadable_rule(rule: Text, reason: Text)
  | unknown_parameter(rule: Text, parameter: Text)
  | too_many_terms
  | broken_rules(List<Text>)

pub fn Configuration.new(
  upload_limit: UploadLimit,
  take values: Values,
  rule_texts: Map<Label, Text>,
) -> Configuration {
  claim if succeeds { result.allows(SpecMap.of(result.values)) }
  claim if succeeds { result.is_declared_by(upload_limit, old values, rule_texts) }
  claim if succeeds { identical(result.values, old values) }

  // Readable rules are only refused if some are broken, and then just those are named.
  claim if read_rules(rule_texts, old values) returns declared {
    if fails Invalid.broken_rules(names) {
      not names.is_empty() and names == names_of_broken(declared, SpecMap.of(old values))
    } else {
      succeeds
    }
  }

  rules = Frozen.of(read_rules(rule_texts, values))
  configuration = Configuration { upload_limit, values, rules }
  broken = configuration.broken_rules(configuration.values)
  if not broken.is_empty() { fail Invalid.broken_rules(broken) }
  configuration
}

// It has this limit, these values and every one of these rules, and no other rule.
pub spec fn Configuration.is_declared_by(
  self,
  upload_limit: Int,
  values: Values,
  rule_texts: Map<Label, Text>,
) -> Bool {
  @upload_limit == upload_limit and @values == values and are_read_from(@rules, rule_texts)
}

// The texts' names all differ, so the size leaves no room for another rule.
pub spec fn are_read_from(rules: [NamedRule], rule_texts: Map<Label, Text>) -> Bool {
  rules.size == rule_texts.size and every name, text in rule_texts {
    rule_text.parse(text) returns rule
      and any named in rules { named.name == name and named.rule == rule }
  }
}

// Like `==`, except that the rules may be in another order, as a JSON object's members may.
pub fn Configuration.is_same_as(self, other: Configuration) -> Bool {
  claim if result {
    @upload_limit == other.upload_limit
      and @values == other.values
      and @rules.size == other.rules.size
      and every named in other.rules { @rules.has(named) }
  }

  by_name = Map.of(@rules, named => (copy named.name, copy named.rule))
  @upload_limit == other.upload_limit
    and @values == other.values
    and @rules.size == other.rules.size
    and other.rules.all(named => by_name.get(named.name) == named.rule)
}

// The same rules and limit with other values, or none if those break a rule.
pub fn Configuration.with_values(self, take values: Values) -> Configuration? {
  claim (result is not none) == @allows(SpecMap.of(old values))
  claim if result is some(new) { new.allows(SpecMap.of(new.values)) }
  claim if result is some(new) { identical(new, Configuration { ..self, values: old values }) }

  if @broken_rules(values).is_empty() { Configuration { ..self, values } } else { none }
}

fn read_rules(rule_texts: Map<Label, Text>, values: Values) -> List<NamedRule> {
  claim if succeeds { are_read_from(result, rule_texts) }

  var parsed = List<NamedRule>(), term_count = 0
  for name, text in rule_texts {
    rule = rule_text.parse(text) catch failure {
      match failure {
        scan.ParseError(e) =>
          fail Invalid.unreadable_rule(name, "{e.message}, at byte {e.offset + 1}")
        rule_text.TooManyTerms(_) => fail Invalid.too_many_terms
      }
    }

    for term in rule.terms() {
      term_count += 1
      if term is :scaled(_, parameter) and not values.has(parameter) {
        fail Invalid.unknown_parameter(name, parameter)
      }
    }

    if term_count > max_terms { fail Invalid.too_many_terms }
    parsed.push(NamedRule { name, rule })
  }

  parsed
}

// Whether every declared rule holds for these values.
pub spec fn Configuration.allows(self, values: OnBoard) -> Bool {
  every named in @rules { is_obeyed(named.rule, values) }
}

// The names of the rules that these values break, in the order that they were declared.
pub spec fn names_of_broken(rules: [NamedRule], values: OnBoard) -> [Text] {
  rules.filter(named => not is_obeyed(named.rule, values)).map(named => named.name)
}

pub fn Configuration.broken_rules(self, values: Values) -> List<Text> {
  claim result == names_of_broken(@rules, SpecMap.of(values))
  claim result.is_empty() == @allows(SpecMap.of(values))

  var broken = List<Text>()
  for named in @rules {
    if not named.rule.holds(values) { broken.push(named.name) }
  }

  broken
}

// Maps that are equal may have their entries in different orders, which no rule can tell.
pub proof fn same_values_are_judged_alike(configuration: Configuration, a: OnBoard, b: OnBoard) {
  require a == b
  claim configuration.allows(a) == configuration.allows(b)
  claim names_of_broken(configuration.rules, a) == names_of_broken(configuration.rules, b)

  prove every comparison: Comparison { is_true(comparison, a) == is_true(comparison, b) }
  prove every rule: Rule { is_obeyed(rule, a) == is_obeyed(rule, b) }
}
