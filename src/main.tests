// Runs the real main on a simulated machine, for the tests in command_tests/. The tests here call
// its parts directly.
import tasks
import server/scenarios { CommandResult, write_file }
import ./test_helpers/samples { records }

// The machine starts with the histories in `in`, the ranking in `reasons` and the stages in
// `order`.
pub fn with_files(histories: Str, reasons: Str = "Died\nMoved\n", order: Str = "", scene: fn()) {
  scenarios.run(main, autostart: false, () => {
    write_file("in", histories)
    write_file("reasons", reasons)
    write_file("order", order)
    scene()
  })
}

pub fn refusal(exit_code: u8, message: Str) -> CommandResult {
  CommandResult { exit_code, stderr: "surveyflow: {message}\n" }
}

test "a list that standard error doesn't take stops the run" {
  Stderr.write.answer_next(:failed(:full))
  expect list_impossible(samples.study_of(["phoned"]).impossible, none) fails Stop {
    trouble: :lost_output,
    ..,
  }
}

// Changes one byte of a valid input, or truncates the input there.
test "damaged input is drawn or refused, with no panic or hang" (position: u16, new_byte: Ascii?) {
  var input = records([
    "approached; screened; interviewed 1; assigned A; interviewed 2; interviewed 3",
    "screened; assigned B; interviewed 3; left Died",
    "screened; missed 1:Died; assigned A; interviewed 2; missed 3",
  ]).into_bytes()
  index = Int(position) % input.size
  if new_byte is some(byte) { input[index] = byte } else { input.truncate(index) }
  text = input.into_text() else panic("it's still ASCII")
  _ = tasks.isolated(limits: tasks.Limits { cpu: :total(1s), memory: 1 << 28 }, () => {
    histories = history_file.parse(text) catch _ { return 0 }
    design = Design.of(histories, ["Died"], none) catch _ { return 0 }
    found = Study.of(histories, design)
    boxless.check(histories, design, found.flow) catch _ { return 0 }
    household_table.render(histories, design, found).size
      + svg.render(Page.of(Diagram.of(found), "", Paper.a4.sheet(false))).size
  })
}
