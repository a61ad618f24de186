// These tests run the real main on a simulated machine, and are about its arguments, its files and
// its failures. Its reports are in test_command.tests, list_command.tests and lesson_order.tests.
import server/scenarios { CommandResult, run_command }

pub const one_teacher =
  "days Mon; periods 4; teacher ann; subject art; class c size 20; room r seats 25;"

pub const two_teachers =
  "days Mon; periods 2; teacher ann, bob; subject art; class c size 20; room r seats 25;"

pub const busy_rule = "rule busy: never a, b where a.teacher == b.teacher and clash(a, b);"

const usage_line = "usage: check MODEL, test MODEL TIMETABLE, or list MODEL TIMETABLE [MAX]"
const lone_cr = "syntax: only blanks may follow a CR in a comment, since a line ends with LF"

// Runs a command where the file m holds `model_text`, and t holds `timetable_text`.
pub fn expect_run(command: Str, model_text: Str, timetable_text: Str, expected: CommandResult) {
  files = [("m", model_text.bytes), ("t", timetable_text.bytes)]
  scenarios.run(main, autostart: false, files: files, () => {
    expect run_command(command) == expected
  })
}

pub fn failure(exit_code: Int, line: Str) -> CommandResult {
  CommandResult { exit_code, stderr: "{line}\n" }
}

test "arguments are checked before any file is read" with scenarios {
  command = each(
    "",
    "--help",
    "check",
    "check absent t",
    "Check m",
    "test absent",
    "test m t t",
    "test m t 5",
    "list",
    "list m",
  )
  expect_run(command, "", "", failure(2, usage_line))
}

test "a wrong MAX is found before any file is read" with scenarios {
  max_shown = each(
    "0",
    "000",
    "1000001",
    "18446744073709551617",
    "''",
    "+1",
    "-1",
    "' 1'",
    "1,000",
    "1e3",
    "1 1",
  )
  expect_run("list absent absent {max_shown}", "", "", failure(2, usage_line))
}

test "a model that can't be read is named as it was given" with scenarios {
  path = each("absent", "./no such file", ".", "", "--help", "m/x")
  expect_run("check '{path}'", "", "", failure(3, "{path}: cannot read"))
}

test "check counts the rules" with scenarios {
  model_text = """
    days Mon, Tue; periods 4;
    # used before declared
    rule busy: never a, b where same(a, b) and a.teacher != ann;
    define same(p: lesson, q: lesson) = p.teacher == q.teacher and clash(p, q);
    teacher ann;

    """
  expect_run("check m", model_text, "", CommandResult { stdout: "ok: 1 rules\n" })
}

test "check reports one error in the model" with scenarios {
  (declarations, line) = each(
    ("rule x: never a where a.day == 1;\n", "m:2:32: type: expected day, but this is int"),
    (
      "rule x: never a where 1;\nrule y: never a where zed;\n",
      "m:3:23: unknown: `zed` is not a variable, day, teacher, subject, class or room",
    ),
    (
      "define f(x: int) = g(x);\ndefine g(x: int) = h(x);\ndefine h(x: int) = g(x);\n",
      "m:3:8: cycle: this define calls itself",
    ),
  )
  expect_run("check m", "days Mon; periods 4;\n" + declarations, "", failure(4, line))
}

test "a variable can't have a name that is declared later" with scenarios {
  model_text = "{two_teachers}\nrule q: never gym where zed;\nsubject gym;\n"
  expect_run(
    "check m",
    model_text,
    "",
    failure(4, "m:2:15: duplicate: `gym` is also a global name"),
  )
}

test "a call with too few arguments is `arity`, though its type is wrong too" with scenarios {
  model_text = "{two_teachers}\nrule q: never l where runs(l) + 1 > 0;\n"
  expect_run("check m", model_text, "", failure(4, "m:2:23: arity: expected 2 arguments"))
}

test "the parenthesis of a call counts toward the 100 that may be open" with scenarios {
  nested = "(".repeat(100) + "runs(l, A)" + ")".repeat(100)
  model_text = "{two_teachers}\nrule q: never l where {nested};\n"
  expect_run(
    "check m",
    model_text,
    "",
    failure(4, "m:2:127: limit: more than 100 open parentheses"),
  )
}

test "the model is checked before the timetable is opened" with scenarios {
  head = "days Mon; periods 4;\n"
  expect_run("test m absent", head + "teacher ann\n", "", failure(4, "m:3:1: syntax: expected `;`"))
  expect_run("test m absent", head, "", failure(3, "absent: cannot read"))
}

test "an error in the timetable is reported in place of the rules" with scenarios {
  model_text = "{one_teacher}\n"
  expected = failure(5, "t:2:9: range: expected 1 to 4")
  expect_run("test m t", model_text, "# draft\nk A Mon 5 zed c r art\n", expected)
}

test "a byte-order mark is not skipped" with scenarios {
  model_text = "{two_teachers}\nrule q: never l where true;\n"
  expected = failure(5, "t:1:1: syntax: an ID must have the shape of a name")
  expect_run("test m t", model_text, "\u{feff}L1 A Mon 1 ann c r art\n", expected)
}

test "list fails on its files as test does" with scenarios {
  model_text = "{one_teacher}\n{busy_rule}"
  timetable_text = """
    L1 A Mon 1 ann c r art
    L2 A Mon 1 ann c r art
    L1 B Mon 1 ann c r art
    """
  (command, expected) = each(
    ("list m t", failure(5, "t:3:1: duplicate: this ID is already used")),
    ("list t absent 5", failure(4, "t:1:1: syntax: expected `days`")),
    ("list m absent", failure(3, "absent: cannot read")),
  )
  expect_run(command, model_text, timetable_text, expected)
}

test "a file whose lines end in CR alone isn't lost in a comment" with scenarios {
  draft = "# draft\rL1 A Mon 1 ann c r art\rL2 A Mon 1 ann c r art\r"
  expect_run("test m t", "{one_teacher}\n{busy_rule}\n", draft, failure(5, "t:1:8: {lone_cr}"))
  expect_run(
    "check m",
    "{one_teacher}\r# rules\r{busy_rule}\r",
    "",
    failure(4, "m:1:89: {lone_cr}"),
  )
}

test "CR LF may end a comment, and a CR outside one is a blank" with scenarios {
  expect_run(
    "test m t",
    "{one_teacher}\r{busy_rule} # once\r\n",
    "# draft\r\nL1 A Mon 1 ann c r art # first\r \t\r\nL2 A Mon 1\rann c r art # last\r",
    CommandResult { exit_code: 1, stdout: "busy: broken by L1 L2\n1 of 1 rules broken\n" },
  )
}
