// Checks the names and amounts that the treasurer writes, in her files or in a goal.
import json { Json }
import ../chart { Chart }
import ../money { Amount, parse_amount }
import ../policy { Band, Policy }

// A mistake in a file, in words for the person who wrote it.
pub data InputError { message: Text }

pub InputError is Shown {
  fn text(self) -> Text { @message }
}

pub fn invalid(message: Str) -> InputError { InputError { message } }

// Unknown fields are refused, since a misspelled "critical" would otherwise lift a ceiling unseen.
pub fn decode_json<T: Json + Owned>(text: Str) -> T {
  json.decode_strict<T>(text) catch e { fail invalid("{e}") }
}

pub fn read_amount(text: Str) -> Amount {
  parse_amount(text) else fail invalid("can't read \"{text}\" as whole shillings")
}

pub fn find_heading(chart: Chart, name: Str) -> Size {
  chart.find(name) else fail invalid("the policy has no heading \"{name}\"")
}

// Returns the name, if the chart has such a heading.
pub fn known_heading(chart: Chart, name: Str) -> Text {
  chart.headings[find_heading(chart, name)].name
}

pub fn find_band(policy: Policy, name: Str) -> Band {
  policy.bands.find(name) else fail invalid("the policy has no band \"{name}\"")
}

// `kind` says what the names are of, such as "band".
pub fn check_names(names: [Text], kind: Str) {
  var seen = Set<Text>()
  for name in names {
    if name.is_blank() { fail invalid("a {kind} has no name") }
    if seen.has(name) { fail invalid("the {kind} \"{name}\" is listed twice") }
    seen.add(name)
  }
}
