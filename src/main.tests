// The tests here and in commands/ run the real main on a simulated machine. This file has the
// helpers that they share, and the tests of household ids and of the README's examples.
import server/scenarios { CommandResult, read_file, run_command }

// Runs a test's commands on a machine that has this script in the file `s`.
pub fn with_script(source: Str, scene: fn()) {
  scenarios.run(main, autostart: false, files: [("s", source.bytes)], scene)
}

pub const run_h1 = "run s --household H1 --out r"

pub const age_and_job = """
  ask size members 0..5 "How many?"
  for each member
    ask age number 0..120 "Age of \{member}?"
    if age < 15 next
    ask job text "Job?"
    say "So \{member} is a \{job}."
  end
  """

// What that script saves for a child and a cook, as `saved_h1` returns it.
pub const child_and_cook = `{"household":"H1","answers":{"size":{"status":"answered","value":2}},`
  + `"members":[{"member":1,"answers":{"age":{"status":"answered","value":9},`
  + `"job":{"status":"skipped"}}},{"member":2,"answers":{"age":{"status":"answered","value":40},`
  + `"job":{"status":"answered","value":"cook"}}}]}`

// Returns the saved results of household H1, without their spaces.
pub fn saved_h1() -> Text? { without_spaces(try read_file("r/H1.json")) }

fn without_spaces(text: Str) -> Text { text.words().list().join("") }

// Returns each reply that's saved for household H1, as a line of an answer file.
pub fn saved_h1_lines() -> List<Text> {
  saved_lines(json.decode<Results>(read_file("r/H1.json") else panic("nothing was saved")))
}

// Returns each saved reply as a line of an answer file, such as `q3[1] = yes`.
pub fn saved_lines(saved: Results) -> List<Text> {
  reply_lines(saved.answers, "")
    + saved.members.flat_map(listed => reply_lines(listed.answers, "[{listed.member}]"))
}

fn reply_lines(outcomes: results.Outcomes, subscript: Str) -> List<Text> {
  outcomes.filter_map((name, outcome) => match outcome {
    :answered(given) => "{name}{subscript} = {given.value.text()}"
    :unknown => "{name}{subscript} = /unknown"
    :refused => "{name}{subscript} = /refused"
    :skipped => none
  })
}

test "an id has no control character or U+FEFF, and no white space at either end" {
  set_time_limit(120s)
  for code in 0..0x20000 {
    char = Char.of(u32(code)) else continue
    is_barred = code is 0..=0x1f | 0x7f..=0x9f | 0xfeff or char == '/'
    is_space = code is 0x20 | 0xa0 | 0x1680 | 0x2000..=0x200a
      or code is 0x2028 | 0x2029 | 0x202f | 0x205f | 0x3000
    expect (HouseholdId.of("H{char}1") is none) == is_barred
    expect (HouseholdId.of("H1{char}") is none) == (is_barred or is_space)
    expect (HouseholdId.of("{char}H1") is none) == (is_barred or is_space or char == '.')
  }
}

test "an id has to be UTF-8" {
  byte = u8(each(0x80..=0xff))
  expect HouseholdId.of(system.decode_file_name(['M', byte, 'n'])) is none

  // An argument's bad bytes are escaped as these characters, which can also be meant as themselves.
  escape = Char.of(0x10fe00 + u32(byte)) else panic("that's a character")
  expect HouseholdId.of(system.decode_file_name("M{escape}n")) is not none
}

const readme: [u8] = embed "../README.md"
const example_short: [u8] = embed "../examples/short.survey"
const example: [u8] = embed "../examples/household.survey"
const example_answers: [u8] = embed "../examples/household.answers"
const example_mistakes: [u8] = embed "../examples/mistakes.survey"

// Whether these lines make up a whole block of code in the README.
fn is_in_readme(block: Str) -> Bool {
  readme.contains("\n\n{block.lines().map(line => "    {line}\n").join("")}\n")
}

// Runs a command, and returns it with what it prints, as the README would show them.
fn session(arguments: Str, input: Str = "") -> Text {
  ran = run_command(arguments, input: input)
  "$ out/survey {arguments}\n{ran.stdout}{ran.stderr}"
}

test "the README's first interview runs as it's shown" with scenarios {
  files: [(Str, [u8])] = [
    ("examples/short.survey", example_short),
    ("examples/mistakes.survey", example_mistakes),
  ]
  scenarios.run(main, autostart: false, files: files, () => {
    expect is_in_readme(example_short.utf8_lossy())
    checked = session("check examples/short.survey")
    ran = session("run examples/short.survey --household H1 --out results", "2\n34\n2100\n9\n")
    expect is_in_readme(checked + ran)
    saved = read_file("results/H1.json") else panic("nothing was saved")
    expect without_spaces(readme.utf8_lossy()).contains(without_spaces(saved))
    expect is_in_readme(session("check examples/mistakes.survey"))
  })
}

test "the examples do what the README says" with scenarios {
  files: [(Str, [u8])] = [("s", example), ("a", example_answers), ("m", example_mistakes)]
  scenarios.run(main, autostart: false, files: files, () => {
    expect run_command("check s") == CommandResult { stdout: "s: ok, 10 questions\n" }
    ran = run_command("{run_h1} --answers a")
    expect ran.exit_code == 0 and ran.stdout.contains("How old is this person?")
    expect ran.stdout.contains("The household earns 2100 a month.\nThat leaves out the pay of 1 ")
    expect run_command("check m") == CommandResult {
      exit_code: 1,
      stderr: """
        m:8: `job` may have no answer here, as on this path:
          line 2: size = 1
          line 3: member 1 begins
          line 4: age[1] = 0
          line 5: goto school
          line 8: reads job[1], which wasn't asked
        m:10: no path reaches `secret`: every path that gets to line 9 turns away there
        m:12: `age` may have no answer here, as on this path:
          line 2: size = 0
          line 3: the loop has no members left
          line 12: reads age[1], which wasn't asked

        """,
    }
  })
}
