// The survey command. This is the only module that reads or writes anything.
import cli
import io
import json
import system
import unicode
import unix { FileInfo, Terminal }
import ./answer_file
import ./answers
import ./checker
import ./corrections
import ./input_line { Complaint }
import ./interview { Interview }
import ./parser
import ./results { Results }
import ./script { Mistake, Script, Slot }

// No question is put until a script has passed the check.
claim before Interview.next_turn(_) { checker.check_script returned _ }

// The only file that's written is a new one, with the results of an interview that has finished.
claim never uses files except [files.read, io.exists, io.make_folders, io.save_new]
claim before results.of_interview(_, _, _) { last Interview.next_turn returned :finished }

claim before io.save_new(_, contents, _) {
  last results.of_interview returned finished and json.means(contents, finished)
}

// They're that interview's answers, and they're saved under the id that the command line gave.
claim before Interview.new(_) { not Interview.new called }

claim before io.save_new(_, _, _) {
  last results.of_interview returned finished
    and any Interview.next_turn(interview) returned :finished {
      results.are_results_of(finished, finished.household, interview.script, interview.given)
    }
}

// No reply that the interview kept is left out.
claim before io.save_new(_, _, _) {
  last results.of_interview returned finished
    and any Interview.next_turn(interview) returned :finished {
      every slot, reply in interview.given {
        results.has_reply(finished, interview.script, slot, reply)
      }
    }
}

claim before results.of_interview(household, _, _) {
  any cli.read<Options>(_, _, _, _, _) returned options {
    options.command is :run(_, run) and household == run.household
  }
}

claim before io.save_new(path, _, _) {
  any cli.read<Options>(_, _, _, _, _) returned options {
    options.command is :run(_, run) and path == results_path(run)
  }
}

// Checks household questionnaires, and conducts interviews.
data Options { command: Command }

type Command =
  | check(script: cli.File)     // look for mistakes in a script
  | run(script: cli.File, Run)  // check a script, and then interview one household

data Run {
  household: HouseholdId,  // the household's id, which names its file
  out: cli.File,           // the folder to save the results in
  answers: cli.File?,      // take the answers from this file, and not from the keyboard
}

type HouseholdId = Text
  where not it.is_empty() and not it.starts_with(".") and not it.contains("/"),
    "can't be empty, begin with a dot or have a slash",
    // These would let two ids look the same, so that one household could be saved twice.
    system.raw_name_bytes(it).utf8() is not none, "has to be UTF-8",
    not it.chars.any(char => unicode.category(char) is :control or char == '\u{feff}'),
    "can't have a control character or U+FEFF",
    it == unicode.trim(it), "can't begin or end with white space"

Options is cli.Cli { command as "COMMAND" }

Run is cli.Cli {
  household as "--household ID", out as "--out FOLDER", answers as "--answers FILE"
}

// Why a command gave up, with the message for its user.
data Failure { exit: Exit, message: Text }

table Exit   | code: u8 {
  refused    | 1
  unreadable | 2
  unwritable | 3
}

fn failure(exit: Exit, reason: Str) -> Failure { Failure { exit, message: "survey: {reason}" } }

fn nothing_saved(reason: Str) -> Failure { failure(:refused, "{reason}, so nothing was saved") }

fn refusal(file: cli.File, mistakes: [Mistake]) -> Failure {
  lines = mistakes.map(mistake => "{file.text()}:{mistake.line}: {mistake.message}")
  Failure { exit: :refused, message: lines.join("\n") }
}

fn read_text(file: cli.File) -> Text {
  text = io.read_text(file.path()) catch e { fail failure(:unreadable, "{e}") }

  // An editor may show a CR as a line's end, but here it would join two lines.
  if text.replace("\r\n", "\n").cut('\r') is (before, some(_)) {
    line = before.count("\n") + 1
    fail refusal(file, [Mistake { line, message: "a carriage return without a line feed" }])
  }

  text.trim_prefix("\u{feff}")
}

fn read_line(edit input: io.Reader) -> List<u8>? {
  input.read_line() catch e { fail failure(:unreadable, "{e}") }
}

fn write(text: Str) {
  io.write_stdout(text) catch e { fail failure(:unwritable, "output was lost: {e}") }
}

// Prints one line, which may quote what a respondent said.
fn show(line: Str) {
  var shown = ""
  for char in line.chars {
    shown.push_char(if can_show(char) { char } else { '\u{fffd}' })
  }

  write("{shown}\n")
}

// Prompts need tabs, and the marks that lay out Arabic or Hebrew. The two that override a text's
// direction are left out, since they can make it read as something else.
fn can_show(char: Char) -> Bool {
  is_direction_mark =
    char is '\u{61c}' | '\u{200e}' | '\u{200f}' | '\u{202a}'..='\u{202c}' | '\u{2066}'..='\u{2069}'
  char == '\t' or is_direction_mark or not char.is_unsafe_to_print()
}

fn read_script(file: cli.File) -> Script {
  source = read_text(file)
  parser.parse(source) catch mistake { fail refusal(file, [mistake]) }
}

fn check_only(file: cli.File) {
  parsed = read_script(file)
  in_doubt = checker.check_and_find_doubts(parsed) catch rejected {
    fail refusal(file, rejected.mistakes)
  }

  questions = parsed.questions
  for id in in_doubt {
    warning = "warning: found no household that is asked `{questions[id].name}`"
    io.print_error("{file.text()}:{questions[id].line}: {warning}")
  }

  doubts: Text = if in_doubt.is_empty() { "" } else { ", {in_doubt.size} in doubt" }
  show("{file.text()}: ok, {questions.size.with_noun("question", "questions")}{doubts}")
}

fn start_interview(file: cli.File) -> Interview {
  parsed = read_script(file)
  checked = checker.check_script(parsed) catch rejected { fail refusal(file, rejected.mistakes) }
  Interview(checked)
}

fn run_script(file: cli.File, run: Run) {
  var interview = start_interview(file)
  prepare_to_save(run)
  if run.answers is some(answers_file) {
    answer_from_file(edit interview, answers_file)
  } else if Terminal.is_terminal(:input) {
    answer_at_terminal(edit interview)
  } else {
    answer_from_pipe(edit interview)
  }

  save(run, results.of_interview(run.household, interview.script, interview.given))
}

// Shows what the script says, up to and including its next question. Returns none at the end.
fn next_question(edit interview: Interview) -> Slot? {
  loop {
    match interview.next_turn() {
      :say(text) => show(text)
      :ask(slot, prompt) => {
        show(prompt + answers.hints(interview.script.questions[slot.question]))
        return slot
      }
      :finished => return none
    }
  }
}

fn answer_at_terminal(edit interview: Interview) {
  var input = io.stdin()
  while next_question(edit interview) is some(slot) {
    write("> ")
    typed = read_line_for(edit input, interview.script, slot)
    take_line(edit interview, slot, typed) catch Complaint(complaint) {
      show("Try again: {complaint.message}.")
    }
  }
}

// A pipe's lines are already written, so asking again would shift them onto other questions.
fn answer_from_pipe(edit interview: Interview) {
  var input = io.stdin()
  while next_question(edit interview) is some(slot) {
    typed = read_line_for(edit input, interview.script, slot)
    show("> {typed.utf8_lossy()}")
    take_line(edit interview, slot, typed) catch Complaint(complaint) {
      fail nothing_saved(complaint.message)
    }
  }

  // A line that's left over shows that the lines didn't match the questions.
  while read_line(edit input) is some(extra) {
    if not extra.trim().is_empty() {
      fail nothing_saved("the input has more answers than were asked for")
    }
  }
}

fn read_line_for(edit input: io.Reader, script: Script, slot: Slot) -> List<u8> {
  read_line(edit input) else fail nothing_saved("the input ended before `{script.name_of(slot)}`")
}

// Takes a line as a correction, or else as the reply for `slot`, which is the open one.
fn take_line(edit interview: Interview, slot: Slot, typed: [u8]) {
  match input_line.at_prompt(typed, interview.script, slot) {
    :correction(written) => show(corrections.apply(edit interview, written))
    :reply(text) => interview.answer(text) catch misfit {
      fail Complaint { message: misfit.message(interview.script, slot) }
    }
  }
}

fn answer_from_file(edit interview: Interview, file: cli.File) {
  text = read_text(file)
  entries = answer_file.parse(text, interview.script) catch mistake {
    fail refusal(file, [mistake])
  }

  while next_question(edit interview) is some(slot) {
    entry = entries.get(slot) else fail failure(
      :refused,
      "{file.text()} has no answer for `{interview.script.name_of(slot)}`",
    )

    show("> {entry.typed}")
    interview.answer(entry.typed) catch _ { panic("a file's answers are checked as it's read") }
  }

  // An answer that nobody asked for shows a mistake in the file, and would otherwise be lost.
  unused = entries.filter_map((slot, entry) => {
    if interview.given.has(slot) { return none }
    name = interview.script.name_of(slot)
    Mistake { line: entry.line, message: "`{name}` is answered here, but wasn't asked" }
  })

  if not unused.is_empty() { fail refusal(file, unused) }
}

fn results_path(run: Run) -> Path { "{run.out.path()}/{run.household}.json" }

// Finds a bad folder or a saved household now, and not after an hour of questions.
fn prepare_to_save(run: Run) {
  path = results_path(run)
  io.make_folders(run.out.path()) catch e { fail failure(:unwritable, "{e}") }
  is_saved = io.exists(path) catch e { fail failure(:unwritable, "{e}") }
  if is_saved {
    fail failure(:refused, "household {run.household} is already saved in {path}")
  }

  if FileInfo.check_access(run.out.path(), :write) is :failed(reason) {
    fail failure(:unwritable, "{io.error(run.out.path(), reason)}")
  }
}

fn save(run: Run, results: Results) {
  path = results_path(run)
  io.save_new(path, results.file_text()) catch e {
    text = results.printable_text()
    fail failure(:unwritable, "couldn't save {e}\nKeep these results by hand:\n{text}")
  }

  show("Saved {path}")
}

fn main() -> u8 {
  // An interview never ends in success without having been saved.
  claim if result == 0 {
    after Interview.next_turn(_) returned _ { io.save_new returned _ }
  }

  options = cli.read<Options>("survey") catch e { return cli.report(e) }
  {
    match options.command {
      :check(file) => check_only(file)
      :run(file, run) => run_script(file, run)
    }
  } catch reason {
    io.print_error(reason.message)
    return reason.exit.code
  }

  0
}
