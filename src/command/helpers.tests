// Runs the real main on a simulated machine, for main.tests and the tests in this folder.
import server/scenarios { CommandResult, run_command, write_file }
import ../main

pub fn with_files(rules: [u8], counts: [u8], scene: fn()) {
  scenarios.run(main.main, autostart: false, () => {
    write_file("rules.json", rules)
    write_file("counts.csv", counts)
    scene()
  })
}

// Returns what a successful run prints.
pub fn output_of(options: Str) -> Text {
  run = run_command("rules.json counts.csv {options}")
  expect run.exit_code == 0 and run.stderr == ""
  run.stdout
}

pub fn refusal(exit_code: u8, message: Str) -> CommandResult {
  CommandResult { exit_code, stderr: "seatstress: {message}\n" }
}

const saved_reports = embed "reports/"

// Returns a file in reports/. A test first expects the lines that it's about, and then all of this.
pub fn saved_report(name: Str) -> Text {
  (_, bytes) = saved_reports.first_where(file => file.0 == name) else panic("it's in reports/")
  bytes.utf8() else panic("it's text")
}

// Returns the names on a plan's list, which follows a line of totals and a line of titles.
pub fn listed_in(plan: Str) -> List<Text> {
  list = plan.cut_text("\nRecount ").1 else panic("the plan has a list")
  list.lines()[2..].map(row => Text(row.cut_text("  ").0))
}
