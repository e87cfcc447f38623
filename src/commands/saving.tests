// How `survey run` saves a household once, and what it does when it can't.
import json
import unicode
import server/scenarios {
  CommandResult, becomes_true, check_all_or_nothing, check_concurrent, main_host, read_file,
  run_command, start_command, write_file,
}
import ../main { age_and_job, child_and_cook, run_h1, saved_h1, saved_lines, with_script }
import ../results { Results }

test "a household with no members is saved with none" with scenarios {
  source = """
    ask size members 0..5 "Size?"
    for each member
      ask age number 0..120 "Age?"
    end
    ask floor number -2..9 "Which \\"floor\\" \\\{or level}?"
    say "\{count(age < 15)} \{any(age < 15)} \{all(age < 15)} \{sum(age)} \{size - floor}"
    """
  with_script(source, () => {
    expect run_command(run_h1, input: "0\n-2\n\n") == CommandResult {
      stdout: """
        Size? (a whole number from 0 to 5)
        > 0
        Which "floor" \{or level}? (a whole number from -2 to 9)
        > -2
        0 no yes 0 2
        Saved r/H1.json

        """,
    }

    expect saved_h1()
      == `{"household":"H1","answers":{"size":{"status":"answered","value":0},`
        + `"floor":{"status":"answered","value":-2}},"members":[]}`
  })
}

test "a saved household is refused before any question" with scenarios {
  with_script(age_and_job, () => {
    _ = run_command(run_h1, input: "2\n9\n40\ncook\n")
    expect run_command(run_h1, input: "0\n") == CommandResult {
      exit_code: 1,
      stderr: "survey: household H1 is already saved in r/H1.json\n",
    }

    expect run_command("run s --household H2 --out r", input: "0\n").exit_code == 0
    expect run_command("run s --household ../H1 --out r", input: "0\n").exit_code == 2
    expect saved_h1() == child_and_cook
  })
}

test "a stray space or CR doesn't make another household" with scenarios {
  id = each("H1 ", "H1\r")
  with_script(age_and_job, () => {
    expect run_command(run_h1, input: "0\n").exit_code == 0
    ran = run_command("run s --household '{id}' --out r", input: "0\n")
    expect ran.exit_code == 2 and ran.stdout == "" and ran.stderr.contains("--household")
    expect read_file("r/{id}.json") is none
  })
}

test "a folder that can't be written is refused before any question" with scenarios {
  with_script(age_and_job, () => {
    main_host().edit_disk(disk => { disk.fixed_mode = 0o555 })
    expect run_command(run_h1, input: "0\n")
      == CommandResult { exit_code: 3, stderr: "survey: \"r\": access is denied\n" }
  })
}

test "two households can be saved at once" with scenarios {
  with_script(age_and_job, () => {
    check_concurrent(
      run_h1,
      "run s --household H2 --out r",
      first_input: "0\n",
      second_input: "1\n7\n",
    )
  })
}

test "whatever fails, a household is saved whole or not at all" with scenarios {
  with_script(age_and_job, () => check_all_or_nothing(run_h1, input: "2\n9\n40\ncook\n"))
}

test "of two interviews of one household, the later one prints its results" with scenarios {
  with_script(age_and_job, () => {
    slow = start_command(run_h1, has_terminal: true)
    expect becomes_true(1s, () => slow.terminal_output().contains("How many?"))
    expect run_command(run_h1, input: "2\n9\n40\ncook\n").exit_code == 0
    slow.type_text("1\n7\n")
    expect slow.wait_for_exit(1s) == 3 and slow.terminal_output().contains(`"value": 7`)
    expect saved_h1() == child_and_cook
  })
}

// Gives one text to an interview whose save then fails. Returns the results that it prints.
fn printed_results(typed: Str) -> Text {
  write_file("s", `ask name text "Name?"`)
  process = start_command(run_h1)
  expect becomes_true(1s, () => process.stdout().contains("Name?"))
  write_file("r/H1.json", "taken meanwhile")
  process.type_text("{typed}\n")
  process.close_input()
  expect process.wait_for_exit(1s) == 3
  process.stderr().cut_text("Keep these results by hand:\n").1 else panic("nothing was printed")
}

test "printed results keep a name that has a right-to-left mark" with scenarios {
  with_script("", () => {
    printed = json.decode<Results>(printed_results("דן\u{200f}"))
    expect saved_lines(printed) == ["name = דן\u{200f}"]
  })
}

test "printed results keep every character that a text can have" with scenarios {
  set_time_limit(120s)

  // These planes of Unicode have the living scripts, emoji, invisible tags and private characters.
  plane = each(0, 1, 14, 16)
  var typed = "<"
  for code in plane * 0x10000..(plane + 1) * 0x10000 {
    char = Char.of(u32(code)) else continue
    if char == '\t' or unicode.category(char) is not :control { typed.push_char(char) }
  }

  typed.add(">")
  with_script("", () => {
    expect saved_lines(json.decode<Results>(printed_results(typed))) == ["name = {typed}"]
  })
}
