// These tests run the real main on a simulated machine.
import server/scenarios { CommandResult, run_command }

// Runs a command where the file m holds `model_text`, and t holds `timetable_text`.
fn expect_run(command: Str, model_text: Str, timetable_text: Str, expected: CommandResult) {
  files = [("m", model_text.bytes), ("t", timetable_text.bytes)]
  scenarios.run(main, autostart: false, files: files, () => {
    expect run_command(command) == expected
  })
}

fn failure(exit_code: Int, line: Str) -> CommandResult {
  CommandResult { exit_code, stderr: "{line}\n" }
}

test "check counts the rules" with scenarios {
  model_text = """
    days Mon, Tue; periods 4;
    # used before declared
    rule busy: never a, b where same(a, b) and a.teacher != ann;
    define same(p: lesson, q: lesson) = p.teacher == q.teacher and clash(p, q);
    teacher ann;

    """
  expect_run("check m", model_text, "", CommandResult { stdout: "ok: 1 rules\n" })
}

test "check reports one error in the model" with scenarios {
  (declarations, line) = each(
    ("rule x: never a where a.day == 1;\n", "m:2:32: type: expected day, but this is int"),
    (
      "rule x: never a where 1;\nrule y: never a where zed;\n",
      "m:3:23: unknown: `zed` is not a variable, day, teacher, subject, class or room",
    ),
    (
      "define f(x: int) = g(x);\ndefine g(x: int) = h(x);\ndefine h(x: int) = g(x);\n",
      "m:3:8: cycle: this define calls itself",
    ),
  )
  expect_run("check m", "days Mon; periods 4;\n" + declarations, "", failure(4, line))
}

test "arguments are checked before any file is read" with scenarios {
  command = each("", "--help", "check", "check absent t", "Check m", "test absent", "test m t t")
  expect_run(command, "", "", failure(2, "usage: check MODEL, or test MODEL TIMETABLE"))
}

test "a model that can't be read is named as it was given" with scenarios {
  path = each("absent", "./no such file", ".", "", "--help", "m/x")
  expect_run("check '{path}'", "", "", failure(3, "{path}: cannot read"))
}
