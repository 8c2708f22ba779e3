// Runs the real main on a simulated machine, for the tests of the whole program.
import server/scenarios { run_command }
import ./main

pub const kitt_peak = "--latitude 31.96 --longitude -111.6"
pub const dark_night = "--start 2027-01-08T02:00 --end 2027-01-08T13:00"

pub fn with_tool(scene: fn()) {
  scenarios.run(main.main, autostart: false, files: [("notes", "Hello\n")], scene)
}

// Returns the report from its first list on.
pub fn lists(mailbox: Str, options: Str = dark_night) -> Text {
  run = run_command("- {kitt_peak} {options}", input: mailbox)
  expect run.exit_code == 0 and run.stderr == ""
  run.stdout.cut_text("\n\n").1 else panic("a report has a heading")
}

pub fn reasons(mailbox: Str, options: Str = dark_night) -> List<Text> {
  lists(mailbox, options)
    .lines()
    .filter_map(line => line.strip_prefix("  reason   ").map(reason => Text(reason)))
}

pub fn complaint(arguments: Str) -> Text {
  run = run_command(arguments)
  expect run.exit_code == 2 and run.stdout == ""
  run.stderr.lines()[0]
}
