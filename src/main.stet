// The survey command. This is the only module that reads or writes anything.
import cli
import io
import ./checker { Checked }
import ./parser
import ./script { Mistake }

// Checks household questionnaires.
data Options { command: Command }

type Command =
  | check(script: cli.File)  // look for mistakes in a script

Options is cli.Cli { command as "COMMAND" }

// Why a command gave up, with the message for its user.
data Failure { exit: Exit, message: Text }

table Exit   | code: u8 {
  refused    | 1
  unreadable | 2
}

fn read_text(file: cli.File) -> Text {
  text = io.read_text(file.path()) catch e {
    fail Failure { exit: :unreadable, message: "survey: {e}" }
  }

  text.trim_prefix("\u{feff}")
}

fn refusal(file: cli.File, mistakes: [Mistake]) -> Failure {
  lines = mistakes.map(mistake => "{file.text()}:{mistake.line}: {mistake.message}")
  Failure { exit: :refused, message: lines.join("\n") }
}

fn load_script(file: cli.File) -> Checked {
  source = read_text(file)
  parsed = parser.parse(source) catch mistake { fail refusal(file, [mistake]) }
  checker.check_script(parsed) catch rejected { fail refusal(file, rejected.mistakes) }
}

fn check_command(file: cli.File) {
  question_count = load_script(file).script.questions.size
  Console.print("{file.text()}: ok, {question_count.with_noun("question", "questions")}")
}

fn main() -> u8 {
  options = cli.read<Options>("survey") catch e { return cli.report(e) }
  {
    match options.command {
      :check(file) => check_command(file)
    }
  } catch failure {
    io.print_error(failure.message)
    return failure.exit.code
  }

  0
}
