// How `survey run` takes its answers from a terminal, a pipe or a file, and how it shows them.
import json
import unicode
import server/scenarios {
  CommandResult, becomes_true, read_file, run_command, start_command, write_file,
}
import ../main { age_and_job, child_and_cook, run_h1, saved_h1, saved_lines, with_script }
import ../model { Sample }
import ../results { Results }

const child_and_cook_transcript = """
  How many? (a whole number from 0 to 5)
  > 2
  Age of 1? (a whole number from 0 to 120)
  > 9
  Age of 2? (a whole number from 0 to 120)
  > 40
  Job?
  > cook
  So 2 is a cook.
  Saved r/H1.json

  """

test "run takes answers from standard input, and saves them" with scenarios {
  with_script(age_and_job, () => {
    expect run_command(run_h1, input: "2\n9\n40\ncook\n")
      == CommandResult { stdout: child_and_cook_transcript }
    expect saved_h1() == child_and_cook
  })
}

test "run takes answers from a file" with scenarios {
  with_script(age_and_job, () => {
    write_file("a", "size = 2\njob[2] = cook\nage[2] = 40\nage[1] = 9\n")
    expect run_command("{run_h1} --answers a")
      == CommandResult { stdout: child_and_cook_transcript }
    expect saved_h1() == child_and_cook
  })
}

test "on random scripts, what's piped in or in a file is what's saved" with scenarios {
  set_time_limit(120s)
  may_withhold = each(false, true)
  with_script("", () => {
    var interviews = 0
    for seed in 0..400 {
      sample = Sample(seed, may_withhold)
      write_file("s", sample.source())
      if run_command("check s").exit_code != 0 { continue }
      households = sample.households()
      household = households[seed * 7919 % households.size]
      var piped = "", lines = List<Text>()
      for key in sample.visit(household).asked {
        typed = sample.typed(key, household[key])
        piped.add("{typed}\n")
        lines.push(if key.1 == 0 { "q{key.0} = {typed}" } else { "q{key.0}[{key.1}] = {typed}" })
      }

      write_file("a", lines.reversed().join("\n"))
      expect run_command("run s --household P{seed} --out r", input: piped).exit_code == 0
      expect run_command("run s --household F{seed} --out r --answers a").exit_code == 0
      for id in ["P{seed}", "F{seed}"] {
        saved = json.decode<Results>(read_file("r/{id}.json") else panic("nothing was saved"))
        expect saved.household == id and saved_lines(saved).sorted() == lines.sorted()
      }

      interviews += 1
    }

    expect interviews > 30
  })
}

test "at a terminal, a bad answer is asked for again" with scenarios {
  with_script(age_and_job, () => {
    process = start_command(run_h1, has_terminal: true)
    process.type_text("6\n")
    expect becomes_true(1s, () => {
      process.terminal_output().contains("Try again: `size` has to be a whole number from 0 to 5.")
    })

    process.type_text("2\n9\n40\n\ncook\n")
    expect process.wait_for_exit(1s) == 0 and saved_h1() == child_and_cook
  })
}

test "a bad, missing or extra answer in a pipe saves nothing" with scenarios {
  (input, reason) = each(
    ("2\n999\n9\n40\ncook\n", "`age[1]` has to be a whole number from 0 to 120"),
    ("2\n9\n", "the input ended before `age[2]`"),
    ("2\n9\n40\npupil\ncook\n", "the input has more answers than were asked for"),
  )
  with_script(age_and_job, () => {
    ran = run_command(run_h1, input: input)
    expect ran.exit_code == 1 and ran.stderr == "survey: {reason}, so nothing was saved\n"
    expect saved_h1() is none
  })
}

test "an extra line ends the run, though the pipe is still open" with scenarios {
  with_script(age_and_job, () => {
    process = start_command(run_h1)
    process.type_text("0\n0\n")
    expect process.wait_for_exit(1s) == 1 and saved_h1() is none
  })
}

test "an open pipe is refused at its first wrong line, and saved only once it ends" with scenarios {
  good_lines = each(0..=4)
  blanks: Text = if good_lines == 4 { each("", "\n", " \r\n\t\n", "\n".repeat(9000)) } else { "" }
  has_wrong_line = each(false, true)
  with_script(age_and_job, () => {
    process = start_command(run_h1)
    for line in ["2", "9", "40", "cook"].first_items(good_lines) { process.type_text("{line}\n") }
    process.type_text(blanks)
    expect process.wait_for_exit(1s) is none and saved_h1() is none

    // No question accepts a line that isn't UTF-8.
    if has_wrong_line { process.type_bytes([0xff, '\n']) } else { process.close_input() }
    if good_lines == 4 and not has_wrong_line {
      expect process.wait_for_exit(1s) == 0 and saved_h1() == child_and_cook
    } else {
      expect process.wait_for_exit(1s) == 1 and saved_h1() is none
    }
  })
}

test "a file with a missing, bad or unasked answer saves nothing" with scenarios {
  (lines, message) = each(
    ("size = 2\nage[1] = 9", "survey: a has no answer for `age[2]`"),
    ("size = 2\nage[1] = 40\nage[2] = 9\njob[2] = cook", "survey: a has no answer for `job[1]`"),
    ("size = 1\nage[1] = old", "a:2: `age[1]` has to be a whole number from 0 to 120"),
    ("size = 1\nage[1] = 9\njob[1] = cook", "a:3: `job[1]` is answered here, but wasn't asked"),
    ("size = 0\nage[1] = 9", "a:2: `age[1]` is answered here, but wasn't asked"),
  )
  with_script(age_and_job, () => {
    write_file("a", lines)
    ran = run_command("{run_h1} --answers a")
    expect ran.exit_code == 1 and ran.stderr == "{message}\n" and saved_h1() is none
  })
}

test "a child's pay isn't saved, whether it's piped in or in a file" with scenarios {
  source = """
    ask size members 1..5 "Size?"
    for each member
      ask age number 0..120 "Age?"
      if age < 15 next
      ask pay number 0..9999 "Pay?"
    end
    """
  (options, input, message) = each(
    (
      "",
      "1\n9\n50\n",
      "survey: the input has more answers than were asked for, so nothing was saved",
    ),
    (" --answers a", "", "a:3: `pay[1]` is answered here, but wasn't asked"),
  )
  with_script(source, () => {
    write_file("a", "age[1] = 9\nsize = 1\npay[1] = 50\n")
    expect run_command("{run_h1}{options}", input: input) == CommandResult {
      exit_code: 1,
      stdout: "Size? (a whole number from 1 to 5)\n> 1\nAge? (a whole number from 0 to 120)\n> 9\n",
      stderr: "{message}\n",
    }

    expect saved_h1() is none
  })
}

test "a line that isn't UTF-8 is turned away, as a reply or as a correction" with scenarios {
  (before, reason) = each(
    ("An", "`name` has to be some text"),
    ("/", "`name` can't begin with a slash"),
    ("/fix", "`name` can't begin with a slash"),
    ("\u{1}", "`name` can't have a control character"),
    ("Ann\n1", "`age` has to be a whole number from 0 to 9"),
    ("Ann\n/u", "`age` has to be a whole number from 0 to 9"),
    ("Ann\n/fix name = Bo", "a correction has to be UTF-8"),
  )
  with_script("ask name text \"Name?\"\nask age number 0..9 or unknown \"Age?\"", () => {
    ran = run_command(run_h1, input: concat([before, [0xff], "\n"]))
    expect ran.exit_code == 1 and ran.stderr == "survey: {reason}, so nothing was saved\n"
    expect saved_h1() is none
  })
}

const lone_cr = "a carriage return without a line feed"

test "old Mac line endings hide no question, and join no answers" with scenarios {
  with_script("ask a yes/no \"A?\" # first\rask b yes/no \"B?\"\r", () => {
    expect run_command("check s") == CommandResult { exit_code: 1, stderr: "s:1: {lone_cr}\n" }

    write_file("s", `ask name text "Name?"`)
    write_file("a", "# visit one\r\nname = Ann\r# checked\r")
    expect run_command("{run_h1} --answers a")
      == CommandResult { exit_code: 1, stderr: "a:2: {lone_cr}\n" }
  })
}

test "a CR at any place in either file is refused, unless an LF follows it" with scenarios {
  source = "# A\r\n\nask a text \"A?\" # B\n"
  typed = "# A\r\n\na = b c\n"
  (file, text) = each(("s", source), ("a", typed))
  at = each(0..=text.size)
  with_script(source, () => {
    write_file("a", typed)
    write_file(file, "{text[..at]}\r{text[at..]}")
    ran = run_command("{run_h1} --answers a")
    if text[at..].starts_with("\n") and not text[..at].ends_with("\r") {
      expect ran == CommandResult { stdout: "A?\n> b c\nSaved r/H1.json\n" }
    } else {
      line = text[..at].split('\n').count()
      expect ran == CommandResult { exit_code: 1, stderr: "{file}:{line}: {lone_cr}\n" }
      expect saved_h1() is none
    }
  })
}

test "a prompt keeps its tabs and right-to-left marks" with scenarios {
  with_script("ask name text \"A1.\tמה שמך?\u{200f}\"", () => {
    expect run_command(run_h1, input: "Dan\n").stdout.lines()[0] == "A1.\tמה שמך?\u{200f}"
  })
}

test "a character is shown as written, unless it could command a terminal" with scenarios {
  set_time_limit(120s)
  var written = "", expected = "", answer = "", answer_shown = ""
  for code in 0..0x10000 {
    char = Char.of(u32(code)) else continue
    if char is '\n' | '"' | '{' | '\\' { continue }
    is_control = unicode.category(char) is :control and char != '\t'
    breaks_or_reverses = char is '\u{2028}' | '\u{2029}' | '\u{202d}' | '\u{202e}'
    shown = if is_control or breaks_or_reverses { '\u{fffd}' } else { char }
    written.push_char(char)
    expected.push_char(shown)
    if is_control { continue }
    answer.push_char(char)
    answer_shown.push_char(shown)
  }

  // A script can't hold a CR, though a line that's piped in can.
  prompt = written.replace("\r", "\u{fffd}")
  with_script("ask a text \"<{prompt}>\"\nsay \"\{a}\"", () => {
    expect run_command(run_h1, input: "<{written}>\n").stdout == "<{expected}>\n> <{expected}>\n"
    expect run_command(run_h1, input: "<{answer}>\n").stdout
      == "<{expected}>\n> <{answer_shown}>\n<{answer_shown}>\nSaved r/H1.json\n"
  })
}
