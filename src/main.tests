// Runs the real main on a simulated machine. The tests that use this are in main_SUBJECT.tests.
import server/scenarios { CommandResult, run_command }

pub const kite = "0,0 2,3 0,4 -2,3 0,0 0,-2\n"

pub const heart_picture = `<svg xmlns="http://www.w3.org/2000/svg">`
  + `<path d="M0 0a5 5 0 0110 0q0 5-10 12C-10 5-10 5-10 0A5 5 0 0 1 0 0z"/></svg>`

pub fn with_tool(scene: fn()) {
  scenarios.run(main, autostart: false, files: [("kite", kite), ("bad", "0,0 1,1\n2;2\n")], scene)
}

pub fn refusal(exit_code: Int, message: Str) -> CommandResult {
  CommandResult { exit_code, stderr: "valentine: {message}\n" }
}

pub fn expect_report(paths: [Polyline], options: Str, words: Str) {
  result = run_command("sound - -o out.wav {options}", input: drawing.format(paths))
  expect result.exit_code == 0 and result.stdout == "" and result.stderr.contains(words)
}
