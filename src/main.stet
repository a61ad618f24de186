// check MODEL
//
// This is the only module that reaches files and streams.
import io
import system { Setting }
import ./checker
import ./model { Model }

const usage = "usage: check MODEL, or test MODEL TIMETABLE"

// `line` is bytes, since a path is printed as it was given, and needn't be UTF-8.
data Failure { exit_code: u8, line: List<u8> }

fn read_file(file: Setting) -> List<u8> {
  // Unlike `io.read`, a reader also takes a pipe.
  {
    var reader = io.reader("{file}")
    reader.read_all()
  } catch _ {
    fail Failure { exit_code: 3, line: concat([file.exact_bytes(), ": cannot read"]) }
  }
}

fn load_model(file: Setting) -> Model {
  source = read_file(file)
  checker.check(source) catch problem {
    fail Failure { exit_code: 4, line: concat([file.exact_bytes(), ":", problem.describe(source)]) }
  }
}

fn run() -> u8 {
  match Env.args() {
    [command, model_file] if command == "check" => {
      Console.print("ok: {load_model(model_file).rules.size} rules")
      0
    }
    else => fail Failure { exit_code: 2, line: usage.bytes }
  }
}

fn main() -> u8 {
  run() catch failure {
    _ = Stderr.write(concat([failure.line, "\n"]))  // There's nowhere to report it if this fails.
    failure.exit_code
  }
}
