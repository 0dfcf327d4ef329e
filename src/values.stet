// Parameters and their values, and how both are written in JSON.
import json { RawJson }

// Numbers are exact, so a value that's saved and sent back is the very same value.
pub type Number = Decimal(9)
pub type Value = Number where -9_000_000_000 <= it <= 9_000_000_000

pub const name_characters = ascii_set_where(c => c.is_letter() or c.is_digit() or c is '_' | '.')

// A parameter's name.
pub type Name = Text where is_name(it), "must be a letter and up to 63 letters, digits, _ or ."

// The name of a spacecraft or a rule, which may also have hyphens.
pub type Label = Text
  where is_name(it.replace("-", "_")), "must be a letter and up to 63 letters, digits, _, . or -"

pub type Values = Map<Name, Value>

// The same as claims see it, where it can be built up without running any code.
pub type OnBoard = SpecMap<Name, Value>

pub const max_parameters = 1_000

// What a client may send.
pub type SentValues = Values where 1 <= it.size <= max_parameters, "must have 1 to 1,000 values"

// How many values one upload may carry.
pub type UploadLimit = Int where 1 <= it <= max_parameters

fn is_name(text: Str) -> Bool {
  1 <= text.size <= 64 and text[0].is_letter() and text.bytes.all(c => name_characters.has(c))
}

// Values as a response shows them, which is 5.5 and not 5.500000000.
pub type ShownValues = Map<Text, RawJson>

// It has the same names, each with its own value. `show_value` is only tested.
pub spec fn shows(shown: ShownValues, values: Values) -> Bool {
  (every name, value in values {
    shown.get(name) is some(text) and identical(text, show_value(value))
  }) and shown.size == values.size
}

pub fn show(values: Values) -> ShownValues {
  claim shows(result, values)

  Map.of_pairs(values.map((name, value) => (copy name, show_value(value))))
}

pub fn show_unless_empty(values: Values) -> ShownValues? {
  if values.is_empty() { none } else { show(values) }
}

// A 64-bit float keeps any number of up to this many significant digits.
const max_float_digits = 15

// Many clients read a JSON number as a float, so a value that one might round is put in quotes.
pub fn show_value(value: Value) -> RawJson {
  text = value.text().without_trailing_zeros()
  shown = if significant_digits(value) > max_float_digits { json.quote(text) } else { text }
  RawJson.read_json(shown) else panic("a decimal is JSON, with or without quotes")
}

// From its first digit that isn't zero to its last.
fn significant_digits(value: Value) -> Size { "{value.units.abs()}".trim_chars("0").size }
