// How the command refuses, with the messages that several tests expect.
import server/scenarios { CommandResult }

pub fn refusal(exit_code: u8, message: Str) -> CommandResult {
  CommandResult { exit_code, stderr: "bands: {message}\n" }
}

pub fn lack_of_target(measure: Str, band: Str) -> CommandResult {
  reason = "it's critical and needs {band}, but has no target for that band or a better one"
  refusal(2, "policy.json: measure \"{measure}\": {reason}")
}

pub fn misuse_of(heading: Str) -> Text {
  "a remedy that debits the surplus heading \"{heading}\" can't name income or expenses"
}

pub fn late_change_of(heading: Str) -> Text {
  "an earlier step debits the surplus heading \"{heading}\", so this one can't name income or expenses"
}
