// Reads a plan from JSON.
import json { Json }
import ../chart { Chart }
import ../goals { Goal }
import ../money { Amount }
import ../plans { Extent, Plan, Step, fault_in_step }
import ./input { InputError, invalid }
import ./remedy_file { RemedyJson, to_remedy }

data PlanJson is Json { name: Text, steps: List<StepJson> }

data StepJson { remedy: RemedyJson, amount: Amount?, measure: Text?, band: Text? }

pub fn read_plan(text: Str, chart: Chart) -> Plan {
  decoded = json.decode_strict<PlanJson>(text) catch e { fail decoding_fault(e) }
  var steps = List<Step>()
  for at, listed in decoded.steps {
    step = to_step(listed, chart) catch e { fail fault_in_step(at, e.message) }
    steps.push(step)
  }

  Plan { name: decoded.name, steps }
}

// The decoder's path for "step 2" is steps[1], which would send the treasurer to the wrong one.
fn decoding_fault(error: json.Error) -> InputError {
  if error.path.strip_prefix("steps[") is some(rest)
      and rest.cut(']') is (index, some(field))
      and index.parse_digits(10) is some(digits)
      and Size.of(digits) is some(at) {
    place = if field.is_empty() { "it" } else { "\"{field.trim_prefix(".")}\":" }
    return fault_in_step(at, "{place} {error.reason}")
  }

  invalid("{error}")
}

fn to_step(decoded: StepJson, chart: Chart) -> Step {
  Step { remedy: to_remedy(decoded.remedy, chart), extent: to_extent(decoded) }
}

fn to_extent(decoded: StepJson) -> Extent {
  if decoded.amount is some(amount) {
    if decoded.measure is not none or decoded.band is not none {
      fail invalid("it has an amount, so it can't also have a measure or a band")
    }

    return :amount(amount)
  }

  band = decoded.band else fail invalid("it needs an amount or a band")
  :goal(Goal { measure: decoded.measure, band })
}
