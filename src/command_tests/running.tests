// Runs the real main on a simulated machine, for the command's tests.
import server/scenarios { run_command, write_file }
import ../main

const expected_reports: [(Str, [u8])] = embed "../../test/expected/"

pub fn with_files(files: [(Str, [u8])], scene: fn()) {
  scenarios.run(main.main, autostart: false, () => {
    for (name, contents) in files { write_file(name, contents) }
    scene()
  })
}

// Runs a command that has to succeed, with nothing on standard error.
pub fn printed_by(command: Str) -> Text {
  ran = run_command(command)
  expect (ran.exit_code, ran.stderr) == (0, "")
  ran.stdout
}

pub fn printed_by_find(remedy_file: Str, measure: Text?, band: Str) -> Text {
  option = if measure is some(name) { "--measure '{name}' " } else { "" }
  printed_by("find policy.json totals.csv {remedy_file} {option}--band {band}")
}

// The report that's kept under this name in test/expected/.
pub fn expected(file: Str) -> Text {
  (_, report) = expected_reports.first_where(((name, _)) => name == file)
    else panic("there's no expected report called {file}")
  report.utf8() else panic("{file} isn't text")
}
