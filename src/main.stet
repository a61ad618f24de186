// check MODEL
// test MODEL TIMETABLE
// list MODEL TIMETABLE [MAX]
//
// This is the only module that reaches files and streams.
import io
import system { Setting }
import ./checker
import ./lesson { Lesson }
import ./model { Model }
import ./problem { Problem }
import ./report { Report }
import ./timetable

const usage = "usage: check MODEL, test MODEL TIMETABLE, or list MODEL TIMETABLE [MAX]"

// R18
type Max = Int where 1 <= it <= 1_000_000
const default_max: Max = 100

// `line` is bytes, since a path is printed as it was given, and needn't be UTF-8.
data Failure { exit_code: u8, line: List<u8> }

// What a command has to print, and its exit code once that is written.
data Output { exit_code: u8, text: Text }

fn read_file(file: Setting) -> List<u8> {
  // Unlike `io.read`, a reader also takes a pipe.
  {
    var reader = io.reader("{file}")
    reader.read_all()
  } catch _ {
    fail Failure { exit_code: 3, line: concat([file.exact_bytes(), ": cannot read"]) }
  }
}

fn faulty_file(exit_code: u8, file: Setting, source: [u8], problem: Problem) -> Failure {
  Failure { exit_code, line: concat([file.exact_bytes(), ":", problem.describe(source)]) }
}

fn load_model(file: Setting) -> Model {
  source = read_file(file)
  checker.check(source) catch problem { fail faulty_file(4, file, source, problem) }
}

fn load_timetable(file: Setting, model: Model) -> List<Lesson> {
  source = read_file(file)
  timetable.parse(source, model.school) catch problem { fail faulty_file(5, file, source, problem) }
}

fn as_text(lines: [Text]) -> Text { lines.join("\n") + "\n" }

fn output_of(verdicts: Report) -> Output {
  Output {
    exit_code: if verdicts.broken_rules == 0 { 0 } else { 1 },
    text: as_text(verdicts.lines),
  }
}

spec fn passes_on(output: Output, verdicts: Report) -> Bool {
  output.text == as_text(verdicts.lines)
    and output.exit_code == if verdicts.broken_rules == 0 { 0 } else { 1 }
}

fn misuse() -> Failure { Failure { exit_code: 2, line: usage.bytes } }

// Takes the arguments after TIMETABLE.
fn parse_max(arguments: [Setting]) -> Max? {
  if arguments.is_empty() { return default_max }
  [digits] = arguments else return none
  Max.of(try digits.parse_digits(10))
}

fn run() -> Output {
  // A failure comes with no report, and can't be taken for a verdict.
  claim if fails failure { 2 <= failure.exit_code <= 5 }
  claim never uses Stdout

  // The whole report is passed on, and the exit code is 0 just when no rule is broken.
  claim every report.test_rules(_, _) returned verdicts { succeeds and passes_on(result, verdicts) }
  claim every report.list_breaches(_, _, _) returned verdicts {
    succeeds and passes_on(result, verdicts)
  }

  arguments = Env.args()
  match arguments {
    [command, model_file] if command == "check" => Output {
      exit_code: 0,
      text: "ok: {load_model(model_file).rules.size} rules\n",
    }
    [command, model_file, timetable_file] if command == "test" => {
      model = load_model(model_file)
      output_of(report.test_rules(model, load_timetable(timetable_file, model)))
    }
    [command, model_file, timetable_file, ..] if command == "list" => {
      max_shown = parse_max(arguments[3..]) else fail misuse()
      model = load_model(model_file)
      output_of(report.list_breaches(model, load_timetable(timetable_file, model), max_shown))
    }
    else => fail misuse()
  }
}

fn complain(failure: Failure) -> u8 {
  _ = Stderr.write(concat([failure.line, "\n"]))  // There's nowhere to report it if this fails.
  failure.exit_code
}

fn main() -> u8 {
  // The harm: output that was lost, or cut short, never passes for a verdict.
  claim if result <= 1 { io.write_stdout returned _ and io.write_stdout never failed }
  claim never uses Stdout except [io.write_stdout]

  claim before io.write_stdout(text) { last run() returned output and text == output.text.bytes }
  claim after run() returned output { io.write_stdout failed or result == output.exit_code }
  claim every run() failed failure { io.write_stdout never called and result == failure.exit_code }

  output = run() catch failure { return complain(failure) }
  io.write_stdout(output.text) catch error {
    if error.reason is :closed { return 141 }  // The reader wanted no more, as with `| head`.
    return complain(Failure { exit_code: 101, line: "standard output: cannot write".bytes })
  }

  output.exit_code
}
